import widgets/tooltips
import ./checklist { Checklist }
import ./game
import ./stage { Stage }
import ./tray { Tray }

view Page() {
  <main class="dark">
    <header class="top">
      <hgroup class="panel brief">
        <h1>"Branches for a Chameleon"</h1>
        <h2>"{game.number + 1}. {game.puzzle.name}"</h2>
        <p>{game.puzzle.hint}</p>
      </hgroup>
      <div class="goals"><Checklist/></div>
    </header>
    <Stage/>
    <Tray/>
    <tooltips.Tooltips/>
  </main>
}
