// The maker's dialog for a grove's name, hint and stock.
import widgets/dialog
import ./controls { NumberField }
import ./maker
import ./masthead { Masthead }
import ./rules/limits
import ./rules/moves { Tile }
import ./words { Complaint }

pub view DetailsButton() {
  var is_open = false

  <button on.click={@is_open = true}>"Name and stock"</button>
  if @is_open { <Details on.close={@is_open = false}/> }
}

view Details(on.close) {
  var name_reason: Complaint? = none
  var hint_reason: Complaint? = none

  // The name and the hint show their own reasons, and any other goes below the stock.
  live other_reason = if [@name_reason, @hint_reason].has(maker.complaint) {
    none
  } else {
    maker.complaint
  }

  <dialog.Dialog class="leaflet details naming" aria-label="Details" on.close={on.close()}>
    <Masthead title="Name and stock" on.close={on.close()}/>
    <WordsField kind={:name} kept={maker.made.name} reason={edit @name_reason}/>
    <WordsField kind={:hint} kept={maker.made.hint} reason={edit @hint_reason}/>
    <div class="stock" role="group" aria-label="Stock">
      for tile in Tile.all {
        <NumberField
          label="{stock_label(tile)} in stock"
          number={maker.shown.layout.stock.total(tile)}
          on.enter={maker.apply(:set_stock(tile, value))}
        />
      }
    </div>
    <Reason why={@other_reason}/>
    <p class="muted">
      "The stock includes the leaves and fruit that are already hung. Changing it keeps your canopy and star."
    </p>
  </dialog.Dialog>
}

table stock_label(tile: Tile) -> Str {
  :twig   => "Twigs"
  :fork   => "Forks"
  :leaves => "Leaves"
  :fruit  => "Fruit"
}

table Wording | label: Str | longest: Int {
  name        | "Name"     | limits.name_length.most
  hint        | "Hint"     | limits.hint_length.most
}

// Text that's refused stays here with its reason, so that it can be put right.
view WordsField(kind: Wording, kept: Str, edit reason: Complaint?) {
  var typed: Text? = none
  live shown: Text = @typed else kept

  fn enter(text: Str) {
    @reason = maker.apply(if kind == :name { :set_name(text) } else { :set_hint(text) })
    if @reason is none { @typed = none }
  }

  <div class="wording">
    <label for="wording-{kind.name}">{kind.label}</label>
    <span id="length-{kind.name}" class="length" class.over={@shown.char_count() > kind.longest}>
      "{@shown.char_count()} of {kind.longest}"
    </span>
    <input
      id="wording-{kind.name}"
      dir="auto"
      aria-describedby="length-{kind.name}"
      aria-invalid={@reason is not none}
      value={@shown}
      on.input={@typed = if value == kept { none } else { value }}
      on.change={enter(value)}
      // The same text sends no second change, though another tab may no longer be in its way.
      on.keydown.enter={if @reason is not none { enter(@shown) }}
    />
    <Reason why={@reason}/>
  </div>
}

view Reason(why: Complaint?) {
  if why is some(found) {
    <p class="complaint" role="alert">{words.complaint(found)}</p>
  }
}
