// A thrifty answer for each grove.
import ./moves { Move, Turn }

fn twig(perch: Size, turn: Turn) -> Move { :place(:twig, perch, turn) }
fn fork(perch: Size, turn: Turn) -> Move { :place(:fork, perch, turn) }
fn leaves(perch: Size) -> Move { :place(:leaves, perch, 0) }
fn fruit(perch: Size) -> Move { :place(:fruit, perch, 0) }

pub const answers: List<List<Move>> = [
  [twig(1, 0), twig(6, 0)],
  [twig(4, 0), twig(7, 0), twig(5, 10), twig(6, -20), leaves(10)],
  [fork(2, 5), fork(4, 10), fork(7, -5), leaves(5)],
  [fruit(3), fruit(6), leaves(9)],
  [twig(6, -15), twig(8, 60), twig(9, 30), twig(3, 35), twig(11, -20), fork(4, 20), leaves(7)],
  [:prune(5), :prune(8), :prune(13), fork(4, -60), fruit(10), fruit(12), leaves(14)],
  [
    twig(2, -20), fork(3, 0), fork(1, -50), fork(7, 15), fork(8, 5), twig(11, 45), fork(12, 40),
    fork(13, -35), leaves(4),
  ],
  [
    twig(5, 30), fork(8, -15), twig(10, -5), fork(2, -10), fork(9, 20), fork(1, -40), twig(18, -55),
    fork(7, -20), twig(4, -40), fork(22, -35), leaves(12), leaves(14),
  ],
  [
    twig(6, -20), fork(11, -10), fork(1, -10), twig(5, -15), fork(16, -10), twig(14, -15),
    twig(18, 50), twig(20, 0), twig(10, -55), twig(8, -25), fork(23, -20), fork(25, 30),
    fork(13, -35), leaves(17), leaves(22),
  ],
]
