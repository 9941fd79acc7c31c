// The setups that a plan chooses among.
import ./coordinator { RecoveryMode }
import ./quorums { Quorums }
import ./scenario { OfficeId, Scenario }

pub type Protocol = leader | fast(Quorums, RecoveryMode)

// The office is the leader's or the coordinator's.
pub data Setup { office: OfficeId, protocol: Protocol }

// `down` is how many voters a classic quorum has to do without. A leader's is a majority.
pub fn allowed(scenario: Scenario, down: Int) -> List<Setup> {
  require down <= Quorums.usual(scenario.voters.size).survives()

  choices = protocols(scenario.voters.size, down)
  var setups = List<Setup>()
  for office in 0..scenario.offices.size {
    if is_left_out(scenario, office) { continue }
    for protocol in choices { setups.push(Setup { office, protocol }) }
  }

  setups
}

fn protocols(voters: Size, down: Int) -> List<Protocol> {
  var choices: List<Protocol> = [:leader]
  for fast in 0..=voters {
    if Quorums.smallest_beside(voters, fast) is some(quorums) and quorums.survives() >= down {
      choices.push(:fast(quorums, :classic))
      choices.push(:fast(quorums, :coordinated))
    }
  }

  choices
}

// An office is left out if the scenario's own timeout would be refused there.
pub fn is_left_out(scenario: Scenario, office: OfficeId) -> Bool {
  _ = scenario.with_coordinator_in(office) catch _ { return true }
  false
}

// The scenario as it would be if it were rewritten to this setup.
pub fn Setup.apply_to(self, scenario: Scenario) -> Scenario {
  var rewritten = scenario.with_coordinator_in(@office) catch _ {
    panic("no setup is in an office that's left out")
  }

  if @protocol is :fast(quorums, _) { rewritten.quorums = quorums }
  rewritten
}
