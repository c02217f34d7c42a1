import widgets/dialog
import widgets/tooltips
import ./checklist { Checklist }
import ./game
import ./heading { Brief, GroveButtons }
import ./help { HelpButton }
import ./keyboard
import ./my_groves { MyGrovesButton }
import ./nine_save
import ./own_save
import ./saving
import ./sharing { ShareDialog }
import ./stage { Stage }
import ./tray { Tray }
import ./workbench { Workbench }

// No handler writes either kind of save without first taking in what other tabs have saved.
claim before nine_save.save() { saving.catch_up called }
claim before own_save.save() { saving.catch_up called }

view Page() {
  <main class="dark" class.own={game.own is not none} on.keydown={keyboard.press_anywhere(event)}>
    <header class="top">
      <Brief/>
      <div class="goals">
        <nav class="panel groves" aria-label="Groves">
          <GroveButtons/><MyGrovesButton/><HelpButton/>
        </nav>
        <Checklist/>
      </div>
    </header>
    <Stage/>
    if game.mode == :making { <Workbench/> } else { <Tray/> }
    <tooltips.Tooltips/>
    <ShareDialog/>
    <dialog.ConfirmDialog/>
  </main>
}
