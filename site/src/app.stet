import widgets/tooltips
import ./checklist { Checklist }
import ./heading { Brief, GroveButtons }
import ./stage { Stage }
import ./tray { Tray }

view Page() {
  <main class="dark">
    <header class="top">
      <Brief/>
      <div class="goals">
        <nav class="panel groves" aria-label="Groves"><GroveButtons/></nav>
        <Checklist/>
      </div>
    </header>
    <Stage/>
    <Tray/>
    <tooltips.Tooltips/>
  </main>
}
