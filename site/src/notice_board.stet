// Every notice goes here, since Stet would put its own over the tray.
import notices { Notices }

pub view NoticeBoard() {
  <div class="notice-board">
    <Notices/>
    <Notices status/>
  </div>
}
