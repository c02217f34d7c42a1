// The list of groves that the player has made or received.
import icons { Icon }
import widgets/dialog
import ./entry { Entry }
import ./game
import ./masthead { Masthead }
import ./medals
import ./own_save
import ./rules/design { Design }
import ./rules/groves
import ./shelf { max_groves }
import ./words

var is_open = false

// Whether the player has just been refused a 51st grove.
var was_refused = false

pub view MyGrovesButton() {
  <button
    class="ghost icon mine"
    aria-label="My groves"
    data-tip="My groves"
    on.click={(@is_open, @was_refused) = (true, false)}
  >
    <Icon name={icons.trees}/><span>"My groves"</span>
  </button>
  if @is_open { <MyGroves/> }
}

fn create(made: Design) {
  @was_refused = not game.create(made)
  @is_open = @was_refused
}

fn delete(id: Str, name: Str) {
  detail = "Its canopy and its medal go with it, and this can't be undone."
  if await dialog.confirm(
    "Delete “{name}”?",
    detail: detail,
    accept: "Delete",
    is_destructive: true,
  ) {
    game.delete(id)
    @was_refused = false
  }
}

view MyGroves() {
  <dialog.Dialog class="leaflet" aria-label="Your groves" on.close={@is_open = false}>
    <Masthead title="My groves" on.close={@is_open = false}/>
    if @was_refused {
      <p class="complaint pinned" role="alert">{words.full_list}</p>
    }
    <div class="row">
      <button class="primary" on.click={create(design.blank())}>
        <Icon name={icons.plus}/>"New grove"
      </button>
      <span class="muted end">"{own_save.shown.entries.size} of {max_groves}"</span>
    </div>
    if own_save.shown.entries.is_empty() {
      <p>"Groves that you make, or open from a friend's link, are listed here."</p>
    }

    <ul class="shelf" tabindex="-1">
      for id in own_save.shown.oldest_first() {
        kept = own_save.shown.entries.get(id) else continue
        <Row id={id} kept={kept}/>
      }
    </ul>
    <h3>"Start from one of the nine"</h3>
    <div class="row originals">
      for puzzle in groves.all key puzzle.name {
        <button class="small" on.click={create(design.copy_of(puzzle))}>
          "Copy {puzzle.name}"
        </button>
      }
    </div>
  </dialog.Dialog>
}

view Row(id: Str, kept: Entry) {
  live medal = medals.of(kept)

  <li>
    <span class="medal medal-{@medal.name}" aria-hidden="true"></span>
    <button
      class="plain name"
      aria-current={if id == game.own_id { "true" }}
      on.click={
        game.open_own(id)
        @is_open = false
      }
    >
      <bdi>{kept.design.name}</bdi>
      <small>
        if kept.is_received() { "received" } else { "made here" }
        ", {@medal.name}"
      </small>
    </button>
    <button
      class="ghost icon copy"
      aria-label="Make a copy of {kept.design.name}"
      on.click={create(kept.design)}
    >
      <Icon name={icons.copy_plus}/>
    </button>
    <button
      class="ghost icon delete"
      aria-label="Delete {kept.design.name}"
      on.click={await delete(id, kept.design.name)}
    >
      <Icon name={icons.trash_2}/>
    </button>
  </li>
}
