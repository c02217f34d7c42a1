@import "stet/look";

@palette { color: #9bd44f }

:root {
  --font-heading: Georgia, "Times New Roman", serif;
  --radius: 10px;
  --shade: rgb(13 42 38 / 0.93);
  --cream: #fbf3d9;
  --moss: #b4cdb9;
  --lime: #b5e35c;
  --amber: #ffc45e;
}

/* The canvases fill the window, and the panels float over their top and bottom. The rows have fixed
   heights, so that the grove doesn't shift under the pointer when a panel's words change. */
main {
  position: fixed;
  inset: 0;
  display: grid;
  grid-template: var(--top-row, 8.25rem) minmax(0, 1fr) var(--bottom-row, 8.25rem) / minmax(0, 1fr);
  color: var(--cream);
  user-select: none;
}

canvas {
  position: absolute;
  inset: 0;
  width: 100%;
  height: 100%;
  touch-action: none;
}

.top, .clearing, .bottom {
  position: relative;
  z-index: 1;
  pointer-events: none;
}

.panel {
  pointer-events: auto;
  background: var(--shade);
  border-radius: 16px;
  box-shadow: 0 4px 18px rgb(8 30 26 / 0.28);
}

.top {
  display: flex;
  align-items: start;
  justify-content: space-between;
  gap: 0.75rem;
  padding: 0.75rem;
}

.brief { display: flex; align-items: center; gap: 0.75rem; max-width: 25rem; padding: 0.65rem 1rem 0.75rem }
.brief h1 { font: 600 0.68rem/1.3 var(--font-sans); letter-spacing: 0.12em; text-transform: uppercase; color: var(--lime) }
.brief h2 { font: 700 1.45rem/1.25 var(--font-heading); margin: 0 }
.brief p { font-size: 0.85rem; line-height: 1.35; margin: 0.1rem 0 0; color: var(--moss) }

.bottom {
  display: flex;
  flex-direction: column;
  align-items: center;
  justify-content: end;
  gap: 0.4rem;
  padding: 0 0.75rem 0.75rem;
}

.message {
  margin: 0;
  padding: 0.25rem 0.9rem;
  border-radius: 14px;
  background: var(--shade);
  font-size: 0.85rem;
  line-height: 1.35;
  text-align: center;
}

.message.complaint { background: var(--amber); color: #3b2300 }

.tray { display: flex; align-items: center; gap: 0.5rem 0.9rem; padding: 0.5rem }
.tools, .history { display: flex; gap: 0.3rem }

.tool {
  position: relative;
  display: grid;
  grid-template-rows: 1.9rem auto;
  place-items: center;
  justify-content: center;
  gap: 0.1rem;
  width: 4.3rem;
  padding: 0.45rem 0 0.3rem;
  border-radius: 11px;
  background: rgb(255 255 255 / 0.06);
  font-size: 0.78rem;
  cursor: pointer;
}

.tool:hover:enabled { background: rgb(255 255 255 / 0.14) }
.tool[aria-pressed="true"] { background: rgb(181 227 92 / 0.18); box-shadow: inset 0 0 0 2px var(--lime) }
.tool:disabled { opacity: 0.3; cursor: default }
.tool svg { width: 1.4rem; height: 1.4rem }
.tool .tile { width: 2.4rem; height: 1.8rem }
.wood { fill: none; stroke: #c8925c; stroke-width: 3.5; stroke-linecap: round; stroke-linejoin: round }
.bud { fill: var(--lime) }

.count {
  position: absolute;
  top: -0.3rem;
  right: -0.2rem;
  min-width: 1.25rem;
  padding: 0 0.25rem;
  border-radius: 1rem;
  background: var(--cream);
  color: #10322d;
  font-weight: 700;
  line-height: 1.25rem;
  text-align: center;
}

.count.spent { background: #48635d; color: var(--cream) }

.workbench { display: grid; grid-template-columns: auto auto; align-items: center; gap: 0.3rem 0.9rem; padding: 0.5rem; font-size: 0.8rem }
.workbench > div { display: flex; gap: 0.25rem; min-width: 0 }
.workbench > div > button, .workbench > div :is(select, label > input[type="number"]) { height: 2rem; min-height: 0; padding-block: 0 }
.additions > button { flex: auto; padding-inline: 0.5rem; font-size: inherit; white-space: nowrap }
.chooser select { flex: 1; width: 11rem; min-width: 0 }
.chooser button { flex: none; width: 2rem; min-width: 0 }
.workbench .fields { grid-column: 1 / -1; justify-content: center; height: 3rem }
.fields p { flex: 0 1 auto; align-self: center; margin: 0; color: var(--moss) }
.fields label { display: grid; grid-template: 1rem 2rem / minmax(0, 1fr); flex: 1 1 0; gap: 0; min-width: 0; max-width: 7rem; margin: 0; color: var(--moss); font-size: 0.72rem; line-height: 1rem; white-space: nowrap }
.fields label:only-child, .fields .broad { flex-grow: 1.7; max-width: 10rem }
.fields label:has(select) { flex-basis: 1.1rem }
.fields .tick { flex: none; place-items: center }
.fields .tick input { width: 1.4rem; height: 1.4rem; margin: 0 }
.fields :is(select, input[type="number"]) { width: 100%; min-width: 0; padding-inline: 0.35rem 0.1rem; color: var(--cream) }

:is(.additions, .own-buttons, .originals) > button:not(.primary) { background-color: rgb(255 255 255 / 0.11) }
:is(.additions, .own-buttons, .originals) > button:not(.primary):hover:enabled { background-color: rgb(255 255 255 / 0.2) }

.details > * + * { margin-top: 0.6rem }

/* Its top stays put, since a press on Close can bring up a reason before the button is let go. */
.naming { --above: max(0.4rem, 50dvh - 17.5rem); margin-top: var(--above); max-height: calc(100dvh - var(--above) - 0.4rem) }

.address { max-height: 7rem; padding: 0.4rem 0.6rem; overflow-y: auto; border-radius: var(--radius); background: rgb(0 0 0 / 0.3); font: 0.78rem/1.3 monospace; word-break: break-all; user-select: all }
.wording { display: grid; grid-template-columns: minmax(0, 1fr) auto; align-items: baseline; gap: 0.25rem 0.6rem }
.wording > * { margin: 0 }
.wording :is(input, .complaint) { grid-column: 1 / -1; width: 100% }
.length { color: var(--moss); font-size: 0.8rem; font-variant-numeric: tabular-nums }
.length.over { color: var(--amber); font-weight: 700 }
.stock { display: grid; grid-template-columns: 1fr 1fr; gap: 0.6rem }

.goals { display: flex; flex-direction: column; align-items: end; gap: 0.4rem }
.checklist { display: flex; gap: 0.2rem 1.1rem; margin: 0; padding: 0.5rem 0.9rem; list-style: none }
.checklist li { display: flex; align-items: center; gap: 0.5rem; margin: 0; font-size: 0.85rem; line-height: 1.25; font-weight: 600 }
.checklist svg { flex: none; width: 1.25rem; height: 1.25rem; color: var(--spot-color, var(--cream)) }
.checklist small { display: block; font-size: 0.75rem; font-weight: 400; color: var(--spot-color, var(--moss)) }
.spot-one_way { --spot-color: var(--amber) }
.spot-on_trip { --spot-color: var(--lime) }

.send { width: 8.6rem; height: 3rem; font-weight: 600 }

.brief.won { max-width: 31rem; box-shadow: 0 0 0 2px var(--amber), 0 0 32px rgb(255 196 94 / 0.7) }
.brief.won p { color: var(--amber) }
.brief button { flex: none }

/* A maker's name and hint can be long, so they scroll, and leave the buttons in sight. */
main.own { --top-row: 10.5rem; --bottom-row: 9.25rem }
.own .brief { flex-flow: column; align-items: stretch; gap: 0.3rem; min-width: 0; min-height: 0; max-height: 100% }
.own .brief h1 { position: absolute; clip-path: inset(50%) }
.own .brief h2.long { font-size: 0.85rem }
.own .words { overflow: hidden auto; overflow-wrap: anywhere }
.own-buttons { display: flex; flex: none; flex-wrap: wrap; align-items: center; gap: 0.25rem; font-size: 0.8rem }
.own-buttons button { min-height: 1.75rem; padding: 0 0.55rem; font-size: inherit }
.own-buttons span { flex: 1 1 4rem; line-height: 1.15 }
.own-buttons .target { flex-basis: auto; color: var(--amber); font-weight: 600; text-align: end; white-space: nowrap }
#standing { color: var(--moss) }

.groves { display: flex; align-items: center; gap: 0.25rem; padding: 0.4rem 0.5rem }

.grove {
  position: relative;
  display: grid;
  place-content: center;
  width: 2rem;
  height: 2rem;
  border-radius: 50%;
  background: rgb(255 255 255 / 0.08);
  font-size: 0.85rem;
  font-weight: 600;
  cursor: pointer;
}

.groves > .mine { color: var(--lime) }
.mine span { display: none }
.own .groves > .mine { box-shadow: inset 0 0 0 2px var(--cream) }

.grove:hover { filter: brightness(1.25) }
.grove[aria-pressed="true"] { box-shadow: 0 0 0 2px var(--cream) }
.medal-solved, .medal-thrifty { background: #3b7d38 }
.medal-thrifty::after { content: "★"; position: absolute; top: -0.3rem; right: -0.2rem; line-height: 1; color: var(--amber); text-shadow: 0 0 3px #10322d }

#canopy:focus-visible { outline: 3px solid var(--lime); outline-offset: -3px }
#canopy.poised { cursor: pointer }

.leaflet { background: #10322d; width: min(30rem, 100vw - 1.5rem); max-width: none; font-size: 0.92rem; user-select: text }
.leaflet header { display: flex; align-items: center; justify-content: space-between }
.leaflet h2 { font: 700 1.45rem var(--font-heading) }
.leaflet .complaint { padding: 0.25rem 0.6rem; border-radius: var(--radius); background: var(--amber); color: #3b2300 }
.pinned { position: sticky; top: 0; z-index: 1 }
dialog { overflow-wrap: anywhere }

.shelf { margin: 0.75rem 0; padding: 0; list-style: none }
.shelf li { display: flex; align-items: center; gap: 0.2rem; margin: 0; border-top: 1px solid rgb(255 255 255 / 0.1) }
.shelf .name { flex: 1; min-width: 0; padding: 0.45rem 0; font-weight: 600; text-align: start; white-space: normal; cursor: pointer }
.shelf small { display: block; font-weight: 400; color: var(--moss) }
.shelf .icon { width: 2.25rem; min-width: 0 }
.shelf .medal { position: relative; flex: none; width: 1.1rem; height: 1.1rem; margin-right: 0.4rem; border-radius: 50%; box-shadow: inset 0 0 0 1px var(--moss) }
.originals { --gap: 0.35rem }

.help { width: min(42rem, 100vw - 1.5rem) }
.help strong { color: var(--lime) }
.help li + li { margin-top: 0.5rem }
.help .shortcuts { display: grid; grid-template-columns: repeat(auto-fill, minmax(10.5rem, 1fr)); column-gap: 1.5rem }

.clearing > * { pointer-events: auto }

/* Notices hang from the top of the clearing, and stop short of the zoom buttons at its foot. */
.notice-board {
  position: absolute;
  inset: 0 0.4rem auto;
  width: fit-content;
  max-width: 40rem;
  max-height: calc(100% - 2.6rem);
  margin: 0 auto;
  overflow-y: auto;
  font-size: 0.85rem;
}

.notice-board :is([role="alert"], [role="status"]) {
  display: flex;
  align-items: center;
  justify-content: space-between;
  gap: 0.4rem;
  margin: 0.15rem 0 0;
  padding: 0.25rem 0.3rem 0.25rem 0.6rem;
  border-radius: var(--radius);
  background: var(--amber);
  color: #3b2300;
  line-height: 1.2;
  overflow-wrap: anywhere;
}

.notice-board button { flex: none; margin: 0; padding: 0 0.5rem; background: var(--shade); color: var(--cream); font-size: inherit }

/* The rest is for the size of the window, from the largest to the smallest. From Medium on, each
   block changes what the ones above it have left. screens.tests has a size on each side of each
   threshold. */

/* Wide: the button for My groves has room for its words. */
@media (min-width: 1151px) and (min-height: 521px) {
  .groves > .mine { width: auto; padding-inline: 0.6rem; aspect-ratio: auto }
  .mine span { display: block }
}

/* Medium: the checklist goes into two columns. */
@media (max-width: 1150px) {
  main { grid-template-rows: var(--top-row, 10rem) minmax(0, 1fr) var(--bottom-row, 8.25rem) }
  .checklist { display: grid; grid-template-columns: auto auto; white-space: nowrap }
}

/* A phone: everything is smaller, and the panels stack above and below the grove. */
@media (max-width: 760px), (max-height: 520px) {
  main { grid-template-rows: 14.25rem minmax(0, 1fr) 10.75rem }
  .top { flex-direction: column; align-items: stretch; justify-content: start; gap: 0.3rem; padding: 0.4rem }
  .bottom { gap: 0.25rem; padding: 0 0.4rem 0.4rem }
  .tools { width: 100% }
  .tool { flex: 1; width: auto }
  .goals { display: contents }
  .groves { order: -1; justify-content: space-between; gap: 0; padding: 0.15rem 0.4rem }
  .groves > button { min-width: 0; flex: 0 1 auto }
  .own-buttons { font-size: 0.72rem }
  .brief, .brief.won { max-width: none; justify-content: space-between; padding: 0.4rem 0.75rem }
  .brief h1 { font-size: 0.6rem }
  .brief h2 { font-size: 1.1rem }
  .brief p, .message { font-size: 0.78rem }
  .checklist { align-self: center; gap: 0.1rem 0.6rem; padding: 0.3rem 0.6rem }
  .checklist li { gap: 0.35rem; font-size: 0.75rem }
  .checklist small { font-size: 0.7rem }
  /* With these, a status of three lines stops short of the zoom buttons. */
  .message { padding: 0.15rem 0.6rem; line-height: 1.2 }
  .tray { flex-wrap: wrap; justify-content: space-between; row-gap: 0.3rem; width: 100%; padding-block: 0.35rem }
  .send { height: 2.5rem }
  .workbench { grid-template-columns: minmax(0, 1fr); gap: 0.2rem; width: 100%; padding: 0.35rem 0.45rem; font-size: 0.72rem }
  .additions > button { padding-inline: 0.2rem }
  .fields input[type="number"] { appearance: textfield }
  .fields input::-webkit-inner-spin-button { display: none }
  .notice-board { font-size: 0.72rem }
  .naming { padding: 0.5rem 0.9rem 0.75rem }
}

/* A phone on its side: the panels go to the left and right of the grove. */
@media (max-height: 520px) and (orientation: landscape) {
  main { --left-side: 12.5rem; --right-side: 10.4rem; grid-template: minmax(0, 1fr) / var(--left-side) minmax(0, 1fr) var(--right-side) }

  /* The panels sit a little to the left, so the smallest phone has room for two columns of labels. */
  .top { padding: 0.4rem 0.55rem 0.4rem 0.25rem }
  .groves { display: grid; grid-template-columns: repeat(6, minmax(0, 1fr)); place-items: center }
  .groves > button { width: 1.8rem; height: 1.8rem; min-height: 0; padding: 0 }
  .brief { flex-wrap: wrap; gap: 0.3rem }
  .checklist { grid-template-columns: auto; align-self: stretch }
  .bottom { padding: 0.4rem }

  /* The side has too little height for the status line, so that changes places with the zoom
     buttons. Notices leave room for five lines of it. */
  .message { position: fixed; inset: auto var(--right-side) 0.4rem var(--left-side); width: fit-content; margin-inline: auto }
  .clearing > :not(.notice-board) { position: fixed; inset: 0.25rem 0.4rem auto auto }
  .notice-board { max-height: calc(100% - 5.6rem) }

  .tools { display: grid; grid-template-columns: 1fr 1fr 1fr }
  .tool { font-size: 0.7rem }
  .history { justify-content: space-between; gap: 0; width: 100% }
  .workbench > div { flex-wrap: wrap; justify-content: space-between }
  .chooser select { flex-basis: 100% }
  .workbench .fields { height: auto; min-height: 3rem; row-gap: 0 }
  .workbench > div > button, .workbench > div :is(select, label > input[type="number"]) { height: 1.75rem }
  .fields label { grid-template-rows: 1rem 1.75rem }
  .fields label:not(.tick) { flex-basis: 2.4rem }
  .fields label:not(.tick):has(select) { flex-basis: 3.8rem }
}

/* The smallest phones: the page can't scroll, so the top panels shrink to fit. */
@media (max-width: 359px), (max-height: 380px) {
  .groves > button { width: 1.7rem; height: 1.7rem; min-width: 0; min-height: 0; padding: 0 }
  .checklist li { font-size: 0.7rem; line-height: 1.15 }
  .own .checklist { column-gap: 0.35rem; padding-inline: 0.4rem }
  .tray { column-gap: 0.3rem }
}

/* The smallest phones on their sides: the hint shrinks too. */
@media (max-height: 380px) {
  .brief h1 { letter-spacing: 0 }
  .brief p { font-size: 0.72rem; line-height: 1.2 }
}

/* Name and stock alone: in a low window it spreads sideways, so that a reason for each of its parts
   fits with no scrolling. */
@media (max-height: 567px) and (orientation: landscape) {
  .naming { width: min(40rem, 100vw - 1.5rem); padding: 0.3rem 0.9rem 0.5rem; font-size: 0.85rem }
  .naming :is(header button, input) { height: 2rem; min-height: 0; padding-block: 0 }
  .naming .complaint { padding-block: 0 }
  .wording { grid-template-columns: auto minmax(0, 1fr) auto; row-gap: 0.15rem }
  .wording .complaint { grid-area: 1 / 2; width: fit-content }
  .length { grid-column: 3 }
  .stock { grid-template-columns: repeat(4, 1fr) }
}
