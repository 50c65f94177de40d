// Results are quoted by scene and flock number, so only new rules for the pond may alter the files
// that are pinned here.
import ./experiment { Scene, Setup }
import ./helpers/runs { digest, file_left_alone, started }
import ./world

test "each scene saves just the file that's pinned for it" {
  set_time_limit(5m)
  scenes = [Scene.two_to_one, :swap, :day_in_the_park]
  digests = scenes.map(scene => digest(file_left_alone(started(Setup { scene }), 30)))
  expect digests == ["e01cc8a6b99ab6b4", "576ac77e42d84af4", "6d86223dbcd61d43"]
}

test "left alone until 2:00, the opening pond saves just the file that's pinned for it" {
  set_time_limit(5m)
  expect digest(file_left_alone(world.open(), 120)) == "77f8d02f7322d57b"
}
