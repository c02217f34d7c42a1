// The nine groves, in the order that they teach the game.
import ./grove { Grove, trees_at }
import ./moves { Stock }

pub const all: List<Grove> = [
  first_reach(),
  the_way_back(),
  thick_and_thin(),
  ripe_fruit(),
  three_trees(),
  windfall(),
  the_long_span(),
  the_grand_tour(),
  wild_wood(),
]

fn first_reach() -> Grove {
  var plan = Grove {
    name: "First reach",
    hint: "Add two twigs to the tamarind's top bough. The chameleon's weight will lower them onto the fig.",
    trees: trees_at([0, 410]),
    stock: Stock { twigs: 3, leaves: 1 },
    par: 3,
  }

  plan.bough(tree: 0, y: 130, heading: 85, length: 90)
  plan.bough(tree: 1, y: 265, heading: -85, length: 185)
  plan.bough(tree: 1, y: 360, heading: -88, length: 215)
  plan.bough(tree: 0, y: 485, heading: 84, length: 175)
  hide = plan.bough(tree: 1, y: 190, heading: 70, length: 100)
  plan.start.set_leaves(hide, true)
  plan.spot(:flies, tree: 1, x: 535.0, y: 155.0)
  plan
}

fn the_way_back() -> Grove {
  var plan = Grove {
    name: "The way back",
    hint: "A twig springs up once the chameleon steps off. Grow another way home, and leaves to hunt from.",
    trees: trees_at([0, 430]),
    stock: Stock { twigs: 6, leaves: 1 },
    par: 5,
  }

  way_out = plan.bough(tree: 0, y: 100, heading: 80, length: 110)
  plan.branch(way_out, turn: 10, length: 130)
  plan.bough(tree: 1, y: 262, heading: -80, length: 195)
  plan.bough(tree: 1, y: 330, heading: -80, length: 70)
  plan.bough(tree: 0, y: 450, heading: 78, length: 90)
  plan.bough(tree: 1, y: 230, heading: 65, length: 70)
  plan.spot(:flies, tree: 1, x: 575.0, y: 150.0)
  plan
}

fn thick_and_thin() -> Grove {
  var plan = Grove {
    name: "Thick and thin",
    hint: "These boughs sag too far. A fork adds a tip, and every tip thickens all the wood behind it.",
    trees: trees_at([0, 440]),
    stock: Stock { forks: 5, leaves: 1 },
    par: 4,
  }

  way_out = plan.bough(tree: 0, y: 330, heading: 80, length: 95)
  plan.branch(way_out, turn: 8, length: 95)
  plan.bough(tree: 1, y: 330, heading: -84, length: 190)
  plan.bough(tree: 1, y: 160, heading: -78, length: 200)
  plan.bough(tree: 1, y: 400, heading: 72, length: 100)
  plan.spot(:sun, tree: 1, x: 232.0, y: 128.0)
  plan.spot(:flies, tree: 1, x: 565.0, y: 370.0)
  plan
}

fn ripe_fruit() -> Grove {
  var plan = Grove {
    name: "Ripe fruit",
    hint: "A fruit weighs almost as much as the chameleon, and it keeps a bough down for good.",
    trees: trees_at([0, 420]),
    stock: Stock { fruit: 3, leaves: 1 },
    par: 3,
  }

  way_out = plan.bough(tree: 0, y: 80, heading: 82, length: 110)
  plan.branch(way_out, turn: 8, length: 110)
  high = plan.bough(tree: 1, y: 120, heading: -84, length: 100)
  plan.branch(high, turn: -10, length: 100)
  low = plan.bough(tree: 1, y: 290, heading: -82, length: 110)
  plan.branch(low, turn: -10, length: 115)
  doorstep = plan.bough(tree: 0, y: 470, heading: 80, length: 120)
  plan.branch(doorstep, turn: 8, length: 110)
  plan.bough(tree: 1, y: 260, heading: 70, length: 100)
  plan.spot(:flies, tree: 1, x: 545.0, y: 225.0)
  plan
}

fn three_trees() -> Grove {
  var plan = Grove {
    name: "Three trees",
    hint: "The flies have moved one tree along. Each gap needs a way over and a way back.",
    trees: trees_at([0, 370, 760]),
    stock: Stock { twigs: 9, forks: 3, leaves: 1, fruit: 1 },
    par: 8,
  }

  plan.bough(tree: 0, y: 170, heading: 80, length: 90)
  plan.bough(tree: 0, y: 440, heading: 75, length: 100)
  plan.bough(tree: 1, y: 290, heading: -80, length: 110)
  plan.bough(tree: 1, y: 170, heading: 70, length: 80)
  plan.bough(tree: 1, y: 450, heading: 80, length: 120)
  plan.bough(tree: 2, y: 300, heading: -78, length: 110)
  plan.bough(tree: 2, y: 200, heading: 65, length: 90)
  plan.spot(:sun, tree: 1, x: 535.0, y: 105.0)
  plan.spot(:flies, tree: 2, x: 870.0, y: 160.0)
  plan
}

fn windfall() -> Grove {
  var plan = Grove {
    name: "Windfall",
    hint: "Not all of this fruit hangs where it helps. Prune it off to move it, and spend your one fork well.",
    trees: trees_at([0, 390, 780]),
    stock: Stock { forks: 1, leaves: 1, fruit: 3 },
    par: 4,
  }

  way_out = plan.bough(tree: 0, y: 90, heading: 80, length: 100)
  plan.branch(way_out, turn: 10, length: 110)
  doorstep = plan.bough(tree: 0, y: 390, heading: 82, length: 100)
  plan.branch(doorstep, turn: 10, length: 100)
  landing = plan.bough(tree: 1, y: 255, heading: -82, length: 190)
  plan.bough(tree: 1, y: 370, heading: -92, length: 185)
  high = plan.bough(tree: 1, y: 130, heading: 78, length: 110)
  spur = plan.branch(high, turn: -40, length: 80)
  plan.branch(high, turn: 22, length: 120)
  plan.bough(tree: 1, y: 400, heading: 84, length: 160)
  far = plan.bough(tree: 2, y: 110, heading: -88, length: 90)
  plan.branch(far, turn: -8, length: 100)
  way_back = plan.bough(tree: 2, y: 370, heading: -82, length: 210)
  plan.bough(tree: 2, y: 290, heading: 68, length: 90)
  for limb in [landing, spur, way_back] { plan.start.set_fruit(limb, true) }
  plan.spot(:sun, tree: 1, x: 560.0, y: 45.0)
  plan.spot(:flies, tree: 2, x: 890.0, y: 250.0)
  plan
}

fn the_long_span() -> Grove {
  var plan = Grove {
    name: "The long span",
    hint: "Each tree has only one bough to build on. Forks that lead nowhere still make it stronger.",
    trees: trees_at([0, 620]),
    stock: Stock { twigs: 5, forks: 9, leaves: 1, fruit: 1 },
    par: 10,
  }

  plan.bough(tree: 0, y: 310, heading: 78, length: 90)
  plan.bough(tree: 1, y: 310, heading: -78, length: 90)
  plan.spot(:flies, tree: 1, x: 420.0, y: 420.0)
  plan.spot(:sun, tree: 0, x: 200.0, y: 160.0)
  plan
}

fn the_grand_tour() -> Grove {
  var plan = Grove {
    name: "The grand tour",
    hint: "There are four trees and few tiles, so let one branch do two jobs.",
    trees: trees_at([0, 340, 700, 1040]),
    stock: Stock { twigs: 10, forks: 7, leaves: 2, fruit: 2 },
    par: 14,
  }

  plan.bough(tree: 0, y: 300, heading: 80, length: 90)
  plan.bough(tree: 1, y: 200, heading: -78, length: 80)
  plan.bough(tree: 1, y: 420, heading: -75, length: 80)
  plan.bough(tree: 1, y: 290, heading: 78, length: 90)
  plan.bough(tree: 2, y: 250, heading: -76, length: 90)
  plan.bough(tree: 2, y: 140, heading: 76, length: 80)
  plan.bough(tree: 2, y: 450, heading: 76, length: 90)
  plan.bough(tree: 3, y: 290, heading: -80, length: 90)
  plan.spot(:flies, tree: 1, x: 185.0, y: 140.0)
  plan.spot(:sun, tree: 2, x: 530.0, y: 120.0)
  plan.spot(:flies, tree: 3, x: 890.0, y: 390.0)
  plan
}

fn wild_wood() -> Grove {
  var plan = Grove {
    name: "Wild wood",
    hint: "There are tiles to spare here. Grow whatever treetop you like, and watch the old wood swell.",
    trees: trees_at([0, 480, 960]),
    stock: Stock { twigs: 40, forks: 30, leaves: 40, fruit: 12 },
    par: 20,
  }

  plan.bough(tree: 0, y: 220, heading: 75, length: 90)
  plan.bough(tree: 0, y: 440, heading: 70, length: 70)
  plan.bough(tree: 0, y: 330, heading: -60, length: 60)
  plan.bough(tree: 1, y: 180, heading: -70, length: 70)
  plan.bough(tree: 1, y: 390, heading: -72, length: 80)
  plan.bough(tree: 1, y: 250, heading: 70, length: 80)
  plan.bough(tree: 1, y: 460, heading: 72, length: 70)
  plan.bough(tree: 2, y: 170, heading: -72, length: 70)
  plan.bough(tree: 2, y: 400, heading: -70, length: 80)
  plan.bough(tree: 2, y: 300, heading: 60, length: 60)
  plan.spot(:flies, tree: 1, x: 270.0, y: 430.0)
  plan.spot(:sun, tree: 1, x: 690.0, y: 100.0)
  plan.spot(:flies, tree: 2, x: 1075.0, y: 170.0)
  plan.spot(:sun, tree: 0, x: 210.0, y: 90.0)
  plan
}
