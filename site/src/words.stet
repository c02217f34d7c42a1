// What the page says about the game.
import ./aiming { Tool }
import ./rules/moves { Refusal }

pub table advice(tool: Tool) -> Str {
  :twig   => "Drag out from a green bud to grow a twig."
  :fork   => "Drag out from a green bud to grow a fork. Its extra tip thickens the wood behind it."
  :leaves => "Choose a limb to put leaves on. They hide the chameleon from flies, and block the sun."
  :fruit  => "Choose a limb to weigh down with a fruit."
  :turn   => "Drag one of your twigs or forks to point it another way."
  :prune  => "Choose fruit, leaves or wood to take off. The tiles come back to you."
}

pub table miss(tool: Tool) -> Text {
  :twig or :fork => "New wood has to start from a green bud."
  else           => "There's no limb there."
}

pub table refusal(why: Refusal) -> Text {
  :no_such_limb      => "There's no limb there."
  :not_a_tip         => "New wood has to start from a green bud."
  :ancient_wood      => "Ancient wood can't be cut or turned."
  :already_has(tile) => "That limb already has {tile.name}."
  :none_left(:twig)  => "You have no twigs left. Prune one to use it again."
  :none_left(:fork)  => "You have no forks left. Prune one to use it again."
  :none_left(tile)   => "You have no {tile.name} left. Prune some to use again."
}
