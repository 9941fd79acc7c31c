import ./scenario_file
import ./worlds { collision, latencies, two_coasts }

fn play(lines: Str) -> Run { run(scenario_file.parse(two_coasts + lines), random.new(1)) }

// The third vote comes from the west: 10 + 40 + 30 for ann, and 40 + 40 + 0 for bob.
test "proposals take three hops, and don't collide" {
  expect latencies(play(collision)) == [80ms, 80ms]
}

test "the leader only needs a majority, whatever the scenario's quorums" {
  expect latencies(play("quorums fast 3 classic 4\ndown w2 from 0ms\n" + collision)) == [80ms, 80ms]
}

test "a client asks again until the leader is back" {
  lines = "timeout 100ms\ndown coordinator from 0ms until 150ms\npropose 0ms ann tea"
  expect latencies(play(lines)) == [280ms]
}

test "nothing is decided without the leader" {
  expect latencies(play("down coordinator from 0ms\npropose 0ms ann tea")) == [none]
}

test "in a storm, each proposal is decided exactly once" (seed: u32) {
  worlds.expect_each_decided_once(run(worlds.stormy(seed), random.new(seed)))
}

test "where clients give up, no proposal is decided twice" (seed: u32) {
  worlds.expect_none_decided_twice(run(worlds.hopeless(seed), random.new(seed)))
}

test "hopeless storms leave slots undecided, and wins unnoticed" {
  runs = List.filled_by(100, seed => run(worlds.hopeless(u32(seed)), random.new(seed)))
  worlds.expect_every_ending(runs)
}

test "urgency changes nothing through a leader" (seed: u32) {
  for scenario in [worlds.stormy(seed), worlds.hopeless(seed), worlds.flickering(seed)] {
    expect run(scenario, random.new(seed))
      == run(worlds.without_urgency(scenario), random.new(seed))
  }
}
