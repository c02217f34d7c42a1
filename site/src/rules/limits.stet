// The limits on a design, in millimeters, degrees, characters and counts. Links and saves are held
// to these, so changing one changes which of them open. design_rules.stet has its own copy of each
// number, so that a slip here fails a proof.
import ./moves { Stock }

// Both ends are included.
pub data Span { least: Int, most: Int }

pub fn Span.has(self, number: Int) -> Bool { @least <= number <= @most }

pub fn Span.moved_by(self, shift: Int) -> Span {
  Span { least: @least + shift, most: @most + shift }
}

// An angle is negative if it's to the left.
pub fn Span.has_to_either_side(self, angle: Int) -> Bool {
  @has(angle) or -@most <= angle <= -@least
}

pub const name_length = Span { least: 1, most: 30 }
pub const hint_length = Span { least: 0, most: 120 }

pub const tree_count = Span { least: 2, most: 4 }
pub const tree_spacing = Span { least: 300, most: 700 }
pub const ring_count = Span { least: 1, most: 4 }

// These are for ancient wood, and the count includes home.
pub const limb_count = Span { least: 1, most: 30 }
pub const limb_length = Span { least: 40, most: 220 }
pub const bough_angle = Span { least: 30, most: 150 }
pub const limb_turn = Span { least: 0, most: 60 }

// How far down wood and rings may be, and how far outside the outer trunks.
pub const depth = Span { least: 0, most: 520 }
pub const overhang = Span { least: 0, most: 200 }

pub const largest_stock = Stock { twigs: 40, forks: 30, leaves: 40, fruit: 12 }

// Every grove has this bough on its first trunk, where the chameleon sleeps. It's on the far side,
// so that its weight doesn't bend what the player is building.
pub const home_bough = Bough { down: 215, turn: -80, length: 72 }

pub data Bough { down: Int, turn: Int, length: Int }
