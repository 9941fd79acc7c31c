// The setups that a plan chooses among.
import ./coordinator { RecoveryMode }
import ./quorums { Quorums }
import ./scenario { OfficeId, Scenario }

pub type Protocol = leader | fast(Quorums, RecoveryMode)

// The office is the leader's or the coordinator's.
pub data Setup { office: OfficeId, protocol: Protocol }

// Any Quorums has sizes that are accepted. These also have the smallest classic size for their fast
// one.
spec fn is_choice(voters: Int, down: Int, protocol: Protocol) -> Bool {
  :fast(quorums, _) = protocol else return true
  quorums.voters == voters and quorums.classic <= voters - down and every other: Quorums {
    if other.voters == voters and other.fast == quorums.fast { quorums.classic <= other.classic }
  }
}

pub spec fn is_allowed(scenario: Scenario, down: Int, setup: Setup) -> Bool {
  0 <= setup.office < scenario.offices.size
    and not is_left_out(scenario, setup.office)
    and is_choice(scenario.voters.size, down, setup.protocol)
}

// `down` is how many voters a classic quorum has to do without. A leader's is a majority.
pub fn allowed(scenario: Scenario, down: Int) -> List<Setup> {
  require down <= Quorums.usual(scenario.voters.size).survives()
  claim every setup: Setup {
    result.count_of(setup) == Int(is_allowed(scenario, down, setup))
  }

  choices = protocols(scenario.voters.size, down)
  var setups = List<Setup>()
  for office in 0..scenario.offices.size {
    invariant every setup: Setup {
      setups.count_of(setup) == Int(setup.office < office and is_allowed(scenario, down, setup))
    }

    if is_left_out(scenario, office) { continue }
    spec earlier = setups
    for at, protocol in choices {
      invariant every setup: Setup {
        setups.count_of(setup)
          == earlier.count_of(setup)
            + if setup.office == office { choices[..at].count_of(setup.protocol) } else { 0 }
      }

      setups.push(Setup { office, protocol })
    }
  }

  setups
}

fn protocols(voters: Size, down: Int) -> List<Protocol> {
  claim every protocol: Protocol {
    result.count_of(protocol) == Int(is_choice(voters, down, protocol))
  }

  var choices: List<Protocol> = [:leader]
  for fast in 0..voters + 1 {
    invariant every protocol: Protocol {
      is_reached = not (protocol is :fast(later, _) and later.fast >= fast)
      choices.count_of(protocol) == Int(is_reached and is_choice(voters, down, protocol))
    }

    if Quorums.smallest_beside(voters, fast) is some(quorums) and quorums.survives() >= down {
      choices.push(:fast(quorums, :classic))
      choices.push(:fast(quorums, :coordinated))
    }
  }

  choices
}

// An office is left out if the scenario's own timeout would be refused there.
pub fn is_left_out(scenario: Scenario, office: OfficeId) -> Bool {
  spec round_trip = Scenario { ..scenario, coordinator: office }.longest_round_trip()
  claim if scenario.given_timeout is some(timeout) {
    result == (timeout <= 0ms or timeout * 100 < round_trip)
  } else {
    not result
  }

  _ = scenario.with_coordinator_in(office) catch _ { return true }
  false
}

// The scenario as it would be if it were rewritten to this setup.
pub fn Setup.apply_to(self, scenario: Scenario) -> Scenario {
  var rewritten = scenario.with_coordinator_in(@office) catch _ {
    panic("no setup is in an office that's left out")
  }

  if @protocol is :fast(quorums, _) { rewritten.quorums = quorums }
  rewritten
}
