// A grove and its answer, as the text that follows the # of a link.
import bytes { Bytes }
import codec
import crc
import ./aiming
import ./rules/answers
import ./rules/design { Breach, Design }
import ./rules/design_rules { is_within_limits }
import ./rules/moves { Move }

pub data Shared { design: Design, answer: List<Move> }

// Why a link doesn't open.
pub type Flaw = damaged | breach(Breach) | already_won | bad_aim | bad_answer

const prefix = "grove="

// This leaves one of the 2,000 characters for the #.
const longest = 1999

// A move takes two bytes, which are its limb and what's done there. Links outlive the page that
// made them, so a change to this or to Design has to go on reading the old ones.
data Packed is Bytes { design: Design, limbs: List<u8>, deeds: List<u8> }

pub spec fn can_be_shared(shared: Shared) -> Bool {
  is_within_limits(shared.design)
    and not answers.wins(shared.design.layout, [])
    and answers.is_answer(shared.design.layout, shared.answer)
}

pub fn Shared.flaw(self) -> Flaw? {
  claim (result is none) == can_be_shared(self)

  if @design.breach() is some(found) { return :breach(found) }
  if answers.wins(@design.layout, []) { return :already_won }
  if not @answer.all(move => move.is_on_a_notch()) { return :bad_aim }
  if answers.is_answer(@design.layout, @answer) { none } else { :bad_answer }
}

// It fails with a Flaw.
pub fn open(text: Str) -> Shared {
  claim if succeeds { read(text) == result and can_be_shared(result) }
  claim if read(text) is some(shared) and can_be_shared(shared) and text.size <= 1999 { succeeds }

  // A player can make each move of its answer.
  claim if succeeds {
    every move in result.answer { aiming.can_be_aimed(move) }
  }

  if text.size > longest { fail Flaw.damaged }
  shared = read(text) else fail Flaw.damaged
  if shared.flaw() is some(found) { fail found }
  prove every move in shared.answer { aiming.can_be_aimed(move) } by {
    aiming.reaches_each_notch(move)
  }

  shared
}

pub fn write(shared: Shared) -> Text {
  claim read(result) == shared

  body = pack(shared)
  var sealed = List<u8>()
  sealed.put_be32(crc.crc32(0, body))
  sealed.extend(body)
  proof codec.base64_round_trip(sealed, codec.base64_url_safe)
  prefix + codec.base64_with(sealed, codec.base64_url_safe)
}

// This finds damage, and doesn't ask whether the grove is a fair one.
pub fn read(text: Str) -> Shared? {
  sealed = try codec.from_base64_exact(try text.strip_prefix(prefix), codec.base64_url_safe)
  if (try sealed.be32(0)) != crc.crc32(0, sealed[4..]) { return none }
  unpack(sealed[4..])
}

fn pack(shared: Shared) -> List<u8> {
  claim unpack(result) == shared

  pairs = shared.answer.map(move => pair_of(move))
  bytes.encode(Packed {
    design: shared.design,
    limbs: pairs.map(pair => pair.0),
    deeds: pairs.map(pair => pair.1),
  })
}

fn unpack(body: [u8]) -> Shared? {
  packed = try bytes.try_decode<Packed>(body)
  (limbs, deeds) = (packed.limbs, packed.deeds)
  if limbs.size != deeds.size or deeds.any(deed => deed > pruning) { return none }
  Shared {
    design: packed.design,
    answer: List.filled_by(limbs.size, i => move_of(limbs[i], deeds[i])),
  }
}

// A twig's deed is from 0 to 120, and a fork's from 121 to 241, by its turn.
const straight_twig = 60
const straight_fork = 181
const hanging_leaves = 242
const hanging_fruit = 243
const pruning = 244

fn pair_of(move: Move) -> (u8, u8) {
  claim result.1 <= pruning and move_of(result.0, result.1) == move

  (limb, deed): (Int, Int) = match move {
    :place(:twig, perch, turn) => (perch, straight_twig + turn)
    :place(:fork, perch, turn) => (perch, straight_fork + turn)
    :place(:leaves, perch, 0) => (perch, hanging_leaves)
    :place(:fruit, perch, 0) => (perch, hanging_fruit)
    :prune(chosen) => (chosen, pruning)
    else => panic("an answer's moves are direct")
  }

  (u8(limb), u8(deed))
}

fn move_of(limb: u8, deed: u8) -> Move {
  match deed {
    0..=120 => :place(:twig, limb, Int(deed) - straight_twig)
    121..=241 => :place(:fork, limb, Int(deed) - straight_fork)
    link.hanging_leaves => :place(:leaves, limb, 0)
    link.hanging_fruit => :place(:fruit, limb, 0)
    else => :prune(limb)
  }
}
