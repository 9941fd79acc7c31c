import ./coordinator { RecoveryMode }
import ./latency { Summary }
import ./plan_report
import ./scenario { Outage }
import ./scenario_file
import ./setups { Protocol }
import ./worlds { collision, two_coasts }

expect make(scenario_file.parse(two_coasts), none, 1, 1) fails :no_traffic
expect make(scenario_file.parse(two_coasts + collision), 2, 1, 1) fails :cannot_survive(1)

fn fast(size: Size, mode: RecoveryMode) -> Protocol { :fast(Quorums.new(5, size, 3), mode) }

fn trial(
  gave_up: Int,
  mean: Duration,
  p95: Duration,
  office: OfficeId,
  protocol: Protocol,
) -> Trial {
  Trial {
    setup: Setup { office, protocol },
    score: Score { gave_up, latency: Summary { mean, p95 } },
  }
}

// There is a pair of neighbors for each thing that can decide. The last five print the same times.
test "setups rank by what they gave up, then their times as printed, then the order of ties" {
  best_first = [
    trial(0, 9ms, 9ms, 1, fast(5, :coordinated)),
    trial(1, 1049us, 9ms, 1, fast(5, :coordinated)),
    trial(1, 1149us, 2049us, 1, fast(5, :coordinated)),
    trial(1, 1054us, 2054us, 1, :leader),
    trial(1, 1053us, 2053us, 0, fast(5, :coordinated)),
    trial(1, 1052us, 2052us, 1, fast(4, :coordinated)),
    trial(1, 1051us, 2051us, 1, fast(5, :classic)),
    trial(1, 1050us, 2050us, 1, fast(5, :coordinated)),
  ]
  expect best_first.reversed().sorted_by(trial => rank(trial)) == best_first
}

// A bad network with a spare office, and no line for the coordinator or the quorums. Patience and
// the timeout are only sometimes given, and the timeout may be too short for the spare office.
fn unplaced(voters: Size, edit rng: random.Rng) -> Text {
  var text = "jitter {rng.below(40)}ms\nloss {rng.below(30)}%\n"
  for from in 0..3 {
    text += "client c{from} o{from}\ndelay o{from} o{(from + 1) % 3} {rng.below(90)}ms\n"
  }

  far = if rng.chance(0.5) { 20_000 } else { 50 }
  for from in 0..3 { text += "delay o{from} o3 {far}ms\n" }
  for id in 0..voters { text += "voter v{id} o{rng.below(3)}\n" }
  if rng.chance(0.5) { text += "timeout {rng.between(100, 600)}ms\n" }
  if rng.chance(0.5) { text += "patience {rng.between(1, 600)}ms\n" }
  text += "down coordinator from {rng.below(300)}ms until {rng.between(300, 900)}ms\n"
  text += "down v0 from {rng.below(300)}ms until {rng.between(300, 90_000)}ms\n"
  for _ in 0..rng.between(1, 4) {
    keyword = if rng.chance(0.3) { "urgent" } else { "propose" }
    text += "{keyword} {rng.below(200)}ms c{rng.below(3)} x\n"
  }

  text
}

// What a user would do by hand: rewrite the file for each setup, and play it as the report does.
fn by_hand(text: Str, voters: Size, down: Int, seed: Int) -> List<(Setup, Run)> {
  var runs = List<(Setup, Run)>()
  for office in 0..4 {
    placed = "{text}coordinator o{office}\n"
    led = scenario_file.parse(placed) catch _ { continue }
    runs.push((Setup { office, protocol: :leader }, leader_run.run(led, random.new(seed))))
    for size in 1..=voters {
      for classic in 1..=(voters - down) {
        own = scenario_file.parse("{placed}quorums fast {size} classic {classic}") catch _ {
          continue
        }

        for mode in RecoveryMode.all {
          setup = Setup { office, protocol: :fast(own.quorums, mode) }
          runs.push((setup, fast_run.run(own, mode, random.new(seed))))
        }

        break
      }
    }
  }

  runs
}

test "a plan has just the setups that could be tried by hand, and each fares the same" (seed: u32) {
  var rng = random.new(seed)
  voters = rng.between(1, 5)
  down = rng.between(0, (voters - 1) / 2)
  text = unplaced(voters, edit rng)
  scenario =
    scenario_file.parse("{text}coordinator o{rng.below(3)}\nquorums fast {voters} classic {voters}")

  planned = make(scenario, down, 1, seed)
  expected = by_hand(text, voters, down, seed)
  expect planned.trials.size == expected.size
  for (setup, run) in expected {
    expect planned.trials.has(Trial { setup, score: latency.score(run.outcomes) })
    expect play(scenario, setup, random.new(seed)).outcomes == run.outcomes
  }

  expect planned.left_out
    == [0, 1, 2, 3].filter(office => expected.all(((setup, _)) => setup.office != office))
}

test "with rates, every setup plays the same random proposals, through the faults" (seed: u32) {
  var rng = random.new(seed)
  text = unplaced(3, edit rng) + "coordinator o0\nrate c0 2.5\nrate c2 7.5"
  scenario = scenario_file.parse(text)
  proposals = traffic.at_rate(scenario, 10, 3, seed).scenario.proposals
  busy = Scenario { ..scenario, proposals }
  for trial in make(scenario, none, 3, seed).trials {
    run = play(busy, trial.setup, worlds.rng_for_random_schedule(seed))
    expect trial.score == latency.score(run.outcomes)
  }
}

test "the rising rates get the best two setups, each as its own file would give it" (seed: u32) {
  var rng = random.new(seed)
  text = unplaced(3, edit rng) + "rate c0 20\nrate c2 30\n"
  planned = make(scenario_file.parse("{text}coordinator o0"), 0, 3, seed)
  (fast, leader) = (planned.best_fast.setup, planned.best_leader.setup)
  :fast(quorums, mode) = fast.protocol else panic("the best fast setup is a fast one")

  own = scenario_file.parse(
    "{text}coordinator o{fast.office}\nquorums fast {quorums.fast} classic {quorums.classic}"
  )
  led = scenario_file.parse("{text}coordinator o{leader.office}")
  network_rng = worlds.rng_for_random_schedule(seed)
  expected = contention.sweep(own, mode, own.coordinator, 3, seed).map(level => {
    proposals = traffic.with_mean_gap(own, level.mean_gap, 3, seed).scenario.proposals
    without = fast_run.run(Scenario { ..own, proposals, outages: [] }, mode, network_rng)
    with_leader = leader_run.run(Scenario { ..led, proposals, outages: [] }, network_rng)
    Level { ..level, latency: latency.compare(without.outcomes, with_leader.outcomes) }
  })

  expect planned.growth == expected
}

// Outages begin just before each proposal, with it, just after it and long after. Some are repeats.
test "a plan with rates counts the outages that begin after all its proposals" (
  seed: u32,
  has_rates: Bool,
) {
  var rng = random.new(seed)
  rates = if has_rates { "rate ann 2.5\nrate bob 7.5\n" } else { "" }
  var scenario = scenario_file.parse("{two_coasts}{rates}propose {rng.below(900)}ms ann x")
  samples = rng.between(1, 3)
  sent =
    traffic.at_rate(scenario, 10, samples, seed).scenario.proposals.map(proposal => proposal.at)
  for _ in 0..rng.below(6) {
    from = max(sent[rng.below(samples)] + [-1us, 0us, 1us, 1h][rng.below(4)], 0ms)
    until = if rng.chance(0.5) { some(from + 50ms) } else { none }
    scenario.outages.push(Outage {
      node: if rng.chance(0.5) { :coordinator } else { :voter(0) },
      from,
      until,
    })
  }

  later = scenario.outages.count(outage => sent.all(at => at < outage.from))
  text = plan_report.write(scenario, make(scenario, none, samples, seed))
  if has_rates and later > 0 {
    expect text.count("\n  Outages that begin after the last proposal is sent: {later}.\n") == 1
  } else {
    expect not text.contains("Outages")
  }
}
