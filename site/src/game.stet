// The grove that's being played.
import ./rules/groves

pub var number: Size = 0
pub live puzzle = groves.all[@number]
pub live grown = @puzzle.start
