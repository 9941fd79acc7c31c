import ./scenario_file
import ./worlds { collision, latencies, two_coasts }

fn play(lines: Str, mode: RecoveryMode = :classic) -> Run {
  run(scenario_file.parse(two_coasts + lines), mode, random.new(1))
}

test "a lone proposal takes one round trip to the farthest voter in its quorum" {
  played = play("propose 1s bob coffee\npropose 0ms ann tea")
  expect played.outcomes[0].win == Win { slot: 1, latency: 60ms }
  expect played.outcomes[1].win == Win { slot: 0, latency: 60ms }
}

test "a client that has heard a vote stays out of that slot" {
  expect latencies(play("propose 0ms ann tea\npropose 31ms bob coffee")) == [60ms, 60ms]
}

// The split is seen at 40ms and the promises are back at 120ms. The east votes at 130ms and the
// west at 160ms, so bob knows at once that he has lost, and ann knows 30ms later that she has won.
test "a collision costs a classic round, and the loser takes the next slot" {
  played = play(collision)
  expect played.outcomes[0] == Outcome { win: Win { slot: 0, latency: 190ms } }
  expect played.outcomes[1] == Outcome { slots_lost: 1, win: Win { slot: 1, latency: 220ms } }
}

test "coordinated recovery saves the coordinator's round trip of 80ms" {
  expect latencies(play(collision, :coordinated)) == [110ms, 140ms]
}

test "the fast round needs no coordinator, but a collision does" {
  expect latencies(play("down coordinator from 0ms\npropose 0ms ann tea")) == [60ms]
  expect latencies(play("down coordinator from 0ms\n" + collision)) == [none, none]
}

// The timeout reaches the hub at 110ms, which is 70ms later than a split would have.
test "with too few voters for a fast quorum, a timeout starts recovery" {
  lines = "quorums fast 4 classic 3\ndown w2 from 0ms\ntimeout 100ms\npropose 0ms ann tea"
  expect latencies(play(lines)) == [260ms]
}

test "a client that gives up doesn't propose again, since its value may have won" {
  played = play("timeout 10ms\npatience 20ms\npropose 0ms ann tea")
  expect latencies(played) == [none]
  expect played.slots.map(record => record.state.decision()?.value) == [0]
}

// Bob loses at 160ms. His timeouts in the next slot come after 200ms, but that slot is still young.
test "a loser has all of its patience again in the next slot" {
  expect latencies(play("timeout 50ms\npatience 200ms\n" + collision)) == [190ms, 220ms]
}

// Ann wins after 100s, when timeouts are a second apart. Bob knows 30ms sooner, and times out in
// his next slot after 100ms. Recovery then takes 160ms.
test "a loser asks at the full pace again in the next slot" {
  lines = "quorums fast 4 classic 3\ntimeout 100ms\npatience 200s\n"
    + "down coordinator from 0ms until 100s\ndown w2 from 1s\n"
  [some(ann), some(bob)] = latencies(play(lines + collision)) else panic("both win")
  expect ann > 100s and bob == ann + 230ms
}

test "in a storm, each proposal is decided exactly once" (seed: u32, mode: RecoveryMode) {
  worlds.expect_each_decided_once(run(worlds.stormy(seed), mode, random.new(seed)))
}

test "where clients give up, a proposal only moves on from slots that it lost" (
  seed: u32,
  mode: RecoveryMode,
) {
  played = run(worlds.hopeless(seed), mode, random.new(seed))
  worlds.expect_none_decided_twice(played)
  for value, outcome in played.outcomes {
    tried = played.slots.filter(record => record.state.sent.has(:propose(value)))
    expect tried.size == outcome.slots_lost + 1
    for record in tried[..outcome.slots_lost] {
      expect worlds.winning_votes(record.state).any(vote => vote.value != value)
    }
  }
}

test "hopeless storms leave slots undecided, and wins unnoticed" {
  mode = each(RecoveryMode.all)
  runs = List.filled_by(100, seed => run(worlds.hopeless(u32(seed)), mode, random.new(seed)))
  worlds.expect_every_ending(runs)
}

// Ann times out at 30ms, and hears v1's classic vote at 70ms. The last fast vote reaches her at
// 100ms, which is 10ms before the classic round has a quorum.
test "a client wins on a fast quorum, though one of its voters has since voted again" {
  scenario = scenario_file.parse("""
    voter v1 home
    voter v2 near
    voter v3 far
    client ann home
    coordinator home
    delay home near 20ms
    delay home far 50ms
    delay near far 50ms
    timeout 30ms
    propose 0ms ann tea
    """)
  expect latencies(run(scenario, :classic, random.new(1))) == [100ms]
}
