// What the page says about the game.
import ./aiming { Tool }
import ./entry { Entry }
import ./handles { Handle }
import ./link { Flaw }
import ./mishaps { Damage, LostWork }
import ./rules/answers
import ./rules/bending
import ./rules/canopy { Canopy }
import ./rules/design { Breach }
import ./rules/grove { Grove }
import ./rules/itinerary { Ending }
import ./rules/limits { Span, largest_stock }
import ./rules/moves { Refusal, Shortage }
import ./rules/survey { Crossing }
import ./rules/trip { Spot, Status }
import ./shelf { max_groves }
import ./walk { Act }

pub table advice(tool: Tool) -> Text {
  :twig   => "Drag out from a green bud to grow a twig."
  :fork   => "Drag out from a green bud to grow a fork. Its extra tip thickens the wood behind it."
  :leaves => "Choose a limb to put leaves on. They hide the chameleon from flies, and block the sun."
  :fruit  => "Choose a limb to weigh down with a fruit."
  :turn   => "Drag one of your twigs or forks to point it another way."
  :prune  => "Choose fruit, leaves or wood to take off. The tiles come back to you."
}

pub table miss(tool: Tool) -> Text {
  :twig or :fork => "New wood has to start from a green bud."
  else           => "There's no limb there."
}

pub table refusal(why: Refusal) -> Text {
  :no_such_limb      => "There's no limb there."
  :not_a_tip         => "New wood has to start from a green bud."
  :ancient_wood      => "Ancient wood can't be cut or turned."
  :already_has(tile) => "That limb already has {tile.name}."
  :none_left(:twig)  => "You have no twigs left. Prune one to use it again."
  :none_left(:fork)  => "You have no forks left. Prune one to use it again."
  :none_left(tile)   => "You have no {tile.name} left. Prune some to use again."
}

pub fn shortage(short: Shortage) -> Text { "That needs a stock of at least {needed(short)}." }

fn needed(short: Shortage) -> Text {
  match short.tile {
    :twig => short.needed.with_noun("twig", "twigs")
    :fork => short.needed.with_noun("fork", "forks")
    :leaves => short.needed.with_noun("leaf", "leaves")
    :fruit => "{short.needed} fruit"
  }
}

fn span(limit: Span) -> Text { "{limit.least} to {limit.most}" }
fn spelled(limit: Span) -> Text { "{count_word(limit.least)} to {count_word(limit.most)}" }

table count_word(count: Int) -> Text {
  1    => "one"
  2    => "two"
  3    => "three"
  4    => "four"
  else => "{count}"
}

pub table breach(why: Breach) -> Text {
  :name_length         => "A name needs {span(limits.name_length)} characters."
  :hint_length         => "A hint can have up to {limits.hint_length.most} characters."
  :tree_count          => "A grove has {spelled(limits.tree_count)} trees."
  :tree_spacing        => "Each tree has to be {span(limits.tree_spacing)} mm right of the last."
  :first_tree          => "The first tree stays where it is."
  :home_bough          => "The home bough stays as it is."
  :limb_count          => "A grove has up to {limits.limb_count.most} ancient limbs, counting home."
  :limb_length         => "A limb has to be {span(limits.limb_length)} mm long."
  :bough_angle         => "A bough has to be {limits.bough_angle.least}° to {limits.bough_angle.most}° from straight up."
  :limb_turn           => "A limb can turn up to {limits.limb_turn.most}° from the one behind."
  :ring_count          => "A grove has {spelled(limits.ring_count)} rings."
  :too_high_or_low     => "Wood and rings have to stay {span(limits.depth)} mm down."
  :too_far_out         => "Wood and rings can be at most {limits.overhang.most} mm outside the outer trunks."
  :stock_size(:twig)   => "The stock can have 0 to {largest_stock.twigs} twigs."
  :stock_size(:fork)   => "The stock can have 0 to {largest_stock.forks} forks."
  :stock_size(tile)    => "The stock can have 0 to {largest_stock.total(tile)} {tile.name}."
  :already_hung(tile)  => "The stock has to include all the {tile.name} on the trees."
  :answer_needs(short) => "Your answer needs a stock of at least {needed(short)}."
  :canopy_needs(short) => "Your canopy needs a stock of at least {needed(short)}."
  :muddled             => "Its trees, wood and rings don't fit together."
}

// Why the maker didn't do as it was asked.
pub type Complaint = breach(Breach) | overtaken | not_whole | no_parent

pub table complaint(why: Complaint) -> Text {
  :breach(limit) => breach(limit)
  :overtaken     => overtaken
  :not_whole     => "Type a whole number."
  :no_parent     => "Choose the bough or limb that it's to grow from."
}

pub table making(has_play: Bool) -> Text {
  false => "Add a part, or choose one to drag or type."
  true  => "Edits to trees, wood or rings clear your play."
}

pub table dragging(handle: Handle) -> Text {
  :end(0)    => "It can bear leaves, fruit and limbs."
  :trunk(_)  => "Drag its trunk to move it."
  :ring(_)   => "Drag it, or type its place in mm."
  :middle(_) => "Drag its middle up or down the trunk."
  :end(_)    => "Drag its end, or type mm and degrees."
}

pub table steering(handle: Handle) -> Text {
  :trunk(_) or :ring(_) => "The arrows move it, and Enter keeps that."
  :middle(_)            => "Up and down slide it, and left and right choose its side. Enter keeps that."
  :end(_)               => "Left and right turn it, and up and down set its length. Enter keeps that."
}

pub const overtaken = "Another tab had changed this grove, so that wasn't done."

pub const no_room = "Your changes couldn't be saved on this device."
pub const full_list = "My groves already has {max_groves}. Delete one to make room."

pub const no_room_for_link = "That link wasn't opened. {full_list}"

pub table flaw(why: Flaw) -> Text {
  :damaged       => "That link is damaged or cut short, so it wasn't opened."
  :breach(limit) => "That link's grove breaks a limit, so it wasn't opened. {breach(limit)}"
  :already_won   => "That link's grove is won before any move, so it wasn't opened."
  :bad_aim       => "That link's answer has an angle that no player can aim, so it wasn't opened."
  :bad_answer    => "That link's answer doesn't win its grove from its stock, so it wasn't opened."
}

pub fn why_not_shared(kept: Entry) -> Text? {
  claim (result is none) == (kept.shared() is not none)

  if answers.wins(kept.design.layout, []) {
    return "It's won before any move, so it can't be shared."
  }

  if kept.answer() is none { "Win it as it stands to share it." } else { none }
}

pub fn deleted(name: Str) -> Text { "“{name}” was deleted in another tab." }

pub fn lost_work(groves: [LostWork]) -> Text {
  names = groves.map(it => if it.new_name == it.name {
    "“{it.name}”"
  } else {
    "“{it.name}” (now “{it.new_name}”)"
  })

  "Your unsaved work was lost in {names.join(", ")}. Another tab's changes took its place."
}

// My groves are saved apart from the nine, and so outlast a save that can't be read at all.
pub fn damage(found: [Damage], has_own_groves: Bool = false) -> Text {
  var news: Text = if not found.has(:everything) {
    "Your save was damaged."
  } else if has_own_groves {
    "Your save couldn't be read, so the nine groves start afresh."
  } else {
    "Your save couldn't be read, so every grove starts afresh."
  }

  if found.has(:all_canopies) { news += " Its canopies couldn't be read." }
  if found.has(:all_records) { news += " Its stars couldn't be read." }
  if found.has(:all_steps) { news += " Its Undo and Redo couldn't be read." }
  names = found.filter_map(harm => if harm is :grove(name) { some(name) } else { none })
  if not names.is_empty() {
    news += " A move or a record was lost in: {names.join(", ")}."
  }

  for harm in found {
    if harm is :stray(name) {
      news += " The game never wrote the name “{name}”, so that was left out."
    }

    if harm is not :design(name) { continue }
    which = if name is some(known) { "“{known}”" } else { "one of your groves" }
    news += " The design of {which} couldn't be read, so that grove is gone."
  }

  news
}

pub fn spot_name(puzzle: Grove, spot: Spot) -> Text {
  tree = puzzle.tree_name(spot.tree)
  if spot.treat == :flies { "Flies in the {tree}" } else { "Sun on the {tree}" }
}

pub table status(found: Status, has_candidate: Bool) -> Str {
  :no_perch | false => "no perch in the ring"
  :no_perch | true  => "the perch sags too far"
  :no_cover | _     => "the perch needs leaves"
  :shaded   | _     => "leaves shade the perch"
  :cut_off  | _     => "no way there"
  :one_way  | _     => "no way back"
  :on_trip  | _     => "there and back"
}

// The claims of trip.statuses say what each status means.
claim every found: Status {
  every has_candidate: Bool {
    (status(found, has_candidate) == "there and back") == (found == :on_trip)
      and (status(found, has_candidate) == "no way back") == (found == :one_way)
      and (status(found, has_candidate) == "no way there") == (found == :cut_off)
  }
}

// What a ring says on the canvas, until it has a perch that the chameleon can use.
pub fn ring_label(tree: Str, found: Status, has_candidate: Bool) -> Text? {
  match found {
    :no_perch if has_candidate => "sags too far"
    :no_perch => "no {tree} perch"
    :no_cover => "needs leaves"
    :shaded => "shaded"
    else => none
  }
}

fn passage(crossing: Crossing) -> Text {
  // Survey.new's claims say what each kind of passage means.
  claim (result == "open") == (crossing.passage == :looped)
  claim (result == "one way") == (crossing.passage == :one_way)
  claim if crossing.passage == :closed { result == "{crossing.gap.mm_short()} mm short" }

  match crossing.passage {
    :closed => "{crossing.gap.mm_short()} mm short"
    :one_way => "one way"
    :looped => "open"
  }
}

pub fn crossing_label(crossing: Crossing) -> Text {
  if crossing.to_tree > crossing.from_tree {
    "{passage(crossing)} →"
  } else {
    "← {passage(crossing)}"
  }
}

pub fn crossing_sentence(puzzle: Grove, crossing: Crossing) -> Text {
  (from, to) = (puzzle.tree_name(crossing.from_tree), puzzle.tree_name(crossing.to_tree))
  "From the {from} to the {to}: {passage(crossing)}"
}

pub fn limb_facts(puzzle: Grove, grown: Canopy, limb: Size) -> Text {
  tree = puzzle.tree_name(grown.limbs[limb].tree)
  tips = grown.tip_counts()[limb].with_noun("tip", "tips")
  thickness = grown.thicknesses()[limb].to_fixed(1)
  sag = bending.pose(grown, limb)[limb].end.y - bending.pose(grown, none)[limb].end.y

  // A perch that has curled back behind its own bough can be tipped upward.
  travel = "{if sag < 0.0 { "rises" } else { "sinks" }} {sag.abs().to_fixed(0)} mm"
  "This {tree} limb has {tips}, so it's {thickness} mm thick. It {travel} under the chameleon."
}

pub fn doing(puzzle: Grove, grown: Canopy, act: Act) -> Text {
  match act {
    :cross(_, to) => "It reaches over to the {puzzle.tree_name(grown.limbs[to].tree)}…"
    :strain(..) => "It stretches as far as it can…"
    :enjoy(_, spot) if puzzle.spots[spot].treat == :flies =>
      "It hides in the leaves, and takes aim…"
    :enjoy(..) => "It basks…"
    :follow(perch, _) | :climb(perch, _) | :rest(perch) =>
      "The chameleon creeps through the {puzzle.tree_name(grown.limbs[perch].tree)}…"
  }
}

pub fn outcome(puzzle: Grove, grown: Canopy, ending: Ending) -> Text {
  match ending {
    :content => "It's home again, and pink with pleasure."
    :hungry => "It's home, but some spots had no perch that it could use."
    :blocked(gap) => "It can't jump, and it's {gap.mm_short()} mm short of the {puzzle.tree_name(grown.limbs[gap.to].tree)}."
    :stranded(gap) => "It's stranded in the {puzzle.tree_name(grown.limbs[gap.from].tree)}! Change the canopy to give it a way home."
  }
}

pub fn praise(puzzle: Grove, tiles: Int) -> Text {
  verdict = if tiles <= puzzle.par {
    "That's thrifty, and earns a star."
  } else {
    "Use just {puzzle.par} for a star."
  }

  "{round_trip(tiles)} {verdict}"
}

pub fn makers_answer(tiles: Int) -> Text {
  "This is its maker's answer, with {tiles.with_noun("tile", "tiles")}. Watching earns nothing."
}

pub fn round_trip(tiles: Int) -> Text {
  "A round trip, with {tiles.with_noun("tile", "tiles")} on the trees!"
}
