// Gives out a grove's link, and opens the one that's in the page's address.
import browser
import router
import widgets/dialog
import ./entry { Entry }
import ./game
import ./link
import ./masthead { Masthead }
import ./words

task open_link {
  restart on router.fragment()

  // The page has no other use for a fragment, so one that's strange is a damaged link.
  text = router.fragment()
  if text.is_empty() { return }

  // If it stayed in the address, a reload would come back to this grove from any other.
  router.replace(Href.on_this_site(page_path()) else "/")
  shared = link.open(text) catch flaw { return game.tell(words.flaw(flaw)) }
  game.tell(if game.receive(shared) { none } else { words.no_room_for_link })
}

fn page_path() -> Text { router.url.cut('#').0 }

var shown_link: Text? = none
var is_copied: Bool? = none

action share(kept: Entry) {
  restart if running

  shared = kept.shared() else return
  whole = "{window.origin}{page_path()}#{link.write(shared)}"
  (@shown_link, @is_copied) = (whole, none)
  @is_copied = await Clipboard.write(whole)
}

pub view ShareButton(kept: Entry) {
  live is_refused = kept.shared() is none

  <button
    disabled={@is_refused}
    aria-describedby={if @is_refused { "standing" }}
    on.click={share(kept)}
  >
    "Share"
  </button>
}

pub view ShareDialog() {
  shown = @shown_link else return

  <dialog.Dialog class="leaflet details" aria-label="Sharing" on.close={@shown_link = none}>
    <Masthead title="Send it to a friend" on.close={@shown_link = none}/>
    <p>
      "This link holds the grove as it now stands, and its answer. Later edits won't change it."
    </p>
    <p class="address" dir="ltr" tabindex="0">{shown}</p>
    <p role="status">
      match @is_copied {
        some(true) => "The link is copied."
        some(false) => "This browser wouldn't copy it, so select it and copy it yourself."
        none => {}
      }
    </p>
  </dialog.Dialog>
}
