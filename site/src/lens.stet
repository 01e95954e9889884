// Where the game's camera is now.
import ./game
import ./paint/camera { Camera }
import ./rules/plane { Vector }

pub var camera = Camera.whole_drum(game.current.level.wall)

pub fn cut_to(next: Camera) { @camera = next }

pub fn follow(bee: Vector, seconds: F64) { @camera = @camera.following(bee, seconds) }
