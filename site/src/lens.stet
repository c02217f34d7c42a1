// Where the camera is.
import ./camera { Clearing }
import ./game

pub var clearing = Clearing {}
pub live placement = camera.fit(game.puzzle, @clearing)

pub fn resize(measured: Clearing) { @clearing = measured }
