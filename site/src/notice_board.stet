// Every notice goes here, since Stet would put its own over the tray.
import notices { Notices }
import ./saving
import ./words

pub view NoticeBoard() {
  <div class="notice-board">
    <Notices/>
    <Notices status/>
    if not saving.losses.is_empty() {
      <div role="alert">
        {words.damage(saving.losses)}
        <button on.click={saving.dismiss_losses()}>"Dismiss"</button>
      </div>
    }
  </div>
}
