@import "stet/look";

@palette { color: #9bd44f }

:root {
  --font-heading: Georgia, "Times New Roman", serif;
  --radius: 10px;
  --shade: rgb(13 42 38 / 0.93);
  --cream: #fbf3d9;
  --moss: #b4cdb9;
  --lime: #b5e35c;
  --amber: #ffc45e;
}

/* The canvases fill the window, and the panels float over their top and bottom. The rows have fixed
   heights, so that the grove doesn't shift under the pointer when a panel's words change. */
main {
  position: fixed;
  inset: 0;
  display: grid;
  grid-template: 8.25rem minmax(0, 1fr) 8.25rem / minmax(0, 1fr);
  color: var(--cream);
  user-select: none;
}

canvas {
  position: absolute;
  inset: 0;
  width: 100%;
  height: 100%;
  touch-action: none;
}

.top, .clearing, .bottom {
  position: relative;
  z-index: 1;
  pointer-events: none;
}

.panel {
  pointer-events: auto;
  background: var(--shade);
  border-radius: 16px;
  box-shadow: 0 4px 18px rgb(8 30 26 / 0.28);
}

.top {
  display: flex;
  align-items: start;
  justify-content: space-between;
  gap: 0.75rem;
  padding: 0.75rem;
}

.brief { max-width: 25rem; padding: 0.65rem 1rem 0.75rem }
.brief h1 { font: 600 0.68rem/1.3 var(--font-sans); letter-spacing: 0.12em; text-transform: uppercase; color: var(--lime) }
.brief h2 { font-size: 1.4rem; line-height: 1.25; margin: 0 }
.brief p { font-size: 0.85rem; line-height: 1.35; margin: 0.1rem 0 0; color: var(--moss) }
