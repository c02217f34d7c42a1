// Every notice goes here, since Stet would put its own over the tray.
import notices { Notices }
import ./game
import ./own_save
import ./saving
import ./words

pub view NoticeBoard() {
  <div class="notice-board">
    // This comes first, since a small screen may have room for only one.
    if not saving.lost_work.is_empty() {
      <Alert text={words.lost_work(saving.lost_work)} on.dismiss={saving.dismiss_lost_work()}/>
    }

    <Notices/>
    <Notices status/>
    if not saving.damage.is_empty() {
      damage = words.damage(saving.damage, has_own_groves: not own_save.shown.entries.is_empty())
      <Alert text={damage} on.dismiss={saving.dismiss_damage()}/>
    }

    if saving.is_out_of_room {
      <Alert text={words.no_room} on.dismiss={saving.dismiss_lack_of_room()}/>
    }

    if game.news is some(news) { <Alert text={news} on.dismiss={game.tell(none)}/> }
  </div>
}

view Alert(text: Str, on.dismiss) {
  <div role="alert">{text}<button on.click={on.dismiss()}>"Dismiss"</button></div>
}
