// Results are quoted by scene and flock number, so only new rules for the pond may alter the files
// that are pinned here.
import lake/shore { boathouse, old_ferry, reed_bed, willows }
import ./experiment { Scene, Setup }
import ./findings
import ./helpers/runs { digest, file_left_alone, run_to, started }
import ./shares { Shares }
import ./world

test "each scene saves just the file that's pinned for it" {
  set_time_limit(5m)
  scenes = [Scene.two_to_one, :swap, :day_in_the_park]
  digests = scenes.map(scene => digest(file_left_alone(started(Setup { scene }), 30)))
  expect digests == ["e01cc8a6b99ab6b4", "576ac77e42d84af4", "6d86223dbcd61d43"]
}

test "left alone until 2:00, the opening pond saves just the file that's pinned for it" {
  set_time_limit(5m)
  expect digest(file_left_alone(world.open(), 120)) == "77f8d02f7322d57b"
}

test "a run whose feeders are moved and changed saves just the file that's pinned for it" {
  set_time_limit(5m)
  var run = started(Setup { scene: :day_in_the_park, pushy: :quarter, flock: 7 })
  run_to(edit run, 20)
  run.obey(:move_feeder(boathouse, reed_bed))
  run.obey(:set_feeder(old_ferry, :steady(250)))
  run_to(edit run, 40)
  run.obey(:set_feeder(old_ferry, :stingy))
  run.obey(:set_feeder(willows, :erratic))
  run_to(edit run, 120)
  entries = run.entries()
  expect run.report().thrown == 64_417
  expect findings.shares_over(findings.latest(entries))[willows] == Shares { food: 29, ducks: 26 }
  expect digest(findings.file_text(entries)) == "defdcd2769d75062"
}
