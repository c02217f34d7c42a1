import widgets/tooltips
import ./checklist { Checklist }
import ./heading { Brief, GroveButtons }
import ./help { HelpButton }
import ./keyboard
import ./stage { Stage }
import ./tray { Tray }

view Page() {
  <main class="dark" on.keydown={keyboard.press_anywhere(event)}>
    <header class="top">
      <Brief/>
      <div class="goals">
        <nav class="panel groves" aria-label="Groves"><GroveButtons/><HelpButton/></nav>
        <Checklist/>
      </div>
    </header>
    <Stage/>
    <Tray/>
    <tooltips.Tooltips/>
  </main>
}
