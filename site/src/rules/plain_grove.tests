// A slow model of where the chameleon can go, from README.md. It shares no function or constant
// with the game.
import ./canopy { Limb }
import ./plain_bending { Point }
import ./trip { Spot, Status }

// `gaps` and `can_reach` are indexed by the perch that it leaves, and then the one that it goes to.
pub data PlainGrove {
  limbs: List<Limb>,
  seats: List<Point>,
  gaps: List<List<F64>>,
  can_reach: List<List<Bool>>,
}

pub fn PlainGrove.new(limbs: [Limb]) -> PlainGrove {
  var model = PlainGrove { limbs, seats: [], gaps: [], can_reach: [] }
  for from in 0..limbs.size {
    places = plain_bending.perches(limbs, from)
    model.seats.push(places[from])
    model.gaps.push(places.map(to => (to.x - places[from].x).hypot(to.y - places[from].y)))
    row = List.filled_by(limbs.size, to => from == to or model.can_move(from, to))
    model.can_reach.push(row)
  }

  for via in 0..limbs.size {
    for from in 0..limbs.size {
      if not model.can_reach[from][via] { continue }
      for to in 0..limbs.size {
        if model.can_reach[via][to] { model.can_reach[from][to] = true }
      }
    }
  }

  model
}

pub fn PlainGrove.can_move(self, from: Size, to: Size) -> Bool {
  (here, there) = (@limbs[from], @limbs[to])
  if here.tree != there.tree { return @gaps[from][to] <= 40.0 }
  if here.base is :trunk(..) and there.base is :trunk(..) { return from != to }
  here.base == :limb(to) or there.base == :limb(from)
}

fn PlainGrove.perches_in(self, spot: Spot) -> List<Size> {
  List.filled_by(@limbs.size, perch => Size(perch)).filter(perch => {
    (across, down) = (@seats[perch].x - spot.center.x, @seats[perch].y - spot.center.y)
    @limbs[perch].tree == spot.tree and across.hypot(down) <= 42.0
  })
}

pub fn PlainGrove.usable_perches(self, spot: Spot) -> List<Size> {
  @perches_in(spot).filter(perch => @limbs[perch].has_leaves == (spot.treat == :flies))
}

// Unlike the game, this tries every perch in the ring.
pub fn PlainGrove.status(self, spot: Spot) -> Status {
  if @perches_in(spot).is_empty() { return :no_perch }
  usable = @usable_perches(spot)
  if usable.is_empty() {
    return if spot.treat == :flies { :no_cover } else { :shaded }
  }

  reached = usable.filter(perch => @can_reach[0][perch])
  if reached.is_empty() { return :cut_off }
  if reached.any(perch => @can_reach[perch][0]) { :on_trip } else { :one_way }
}
