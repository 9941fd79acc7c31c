// Plays a schedule with Fast Paxos: clients send their proposals straight to the voters.
import random
import ./client { Client, SlotId }
import ./cluster { Cluster }
import ./coordinator { RecoveryMode }
import ./messages { Value, Vote }
import ./outcome { Outcome, Run, Win }
import ./scenario { Scenario }
import ./slot { ClientId }

type Timer = start(Value) | timeout(Attempt)
data Attempt { value: Value, slot: SlotId, since: Duration }

type FastRun {
  scenario: read Scenario,
  cluster: Cluster<Timer>,
  clients: List<Client>,
  outcomes: List<Outcome>,
}

pub fn run(scenario: Scenario, mode: RecoveryMode, take rng: random.Rng) -> Run {
  var world = FastRun {
    scenario,
    cluster: Cluster(scenario, mode, rng),
    clients: List.filled(scenario.clients.size, Client()),
    outcomes: List.filled(scenario.proposals.size, Outcome {}),
  }

  for value, proposal in scenario.proposals { world.cluster.schedule(proposal.at, :start(value)) }
  while world.cluster.next() is some(notice) {
    match notice {
      :own(:start(value)) => world.propose(value)
      :own(:timeout(attempt)) => world.time_out(attempt)
      :heard(client, slot, decision) => world.hear(client, slot, decision)
    }
  }

  Run { slots: world.cluster.slots, outcomes: world.outcomes }
}

fn FastRun.propose(edit self, value: Value) {
  slot = @clients[@scenario.proposals[value].client].pick_slot(value)
  @cluster.propose(slot, value)
  @ask_voters(Attempt { value, slot, since: @cluster.now() })
}

fn FastRun.ask_voters(edit self, attempt: Attempt) {
  client = @scenario.proposals[attempt.value].client
  @cluster.send_to_voters(attempt.slot, :propose(attempt.value), :client(client))
  @cluster.schedule(@cluster.now() + @scenario.timeout, :timeout(attempt))
}

fn FastRun.time_out(edit self, attempt: Attempt) {
  client = @scenario.proposals[attempt.value].client
  if not @clients[client].is_waiting_on(attempt.slot) { return }

  if @cluster.now() - attempt.since >= @scenario.patience {
    @clients[client].give_up(attempt.slot)
  } else {
    @ask_voters(attempt)
    @cluster.send(attempt.slot, :propose(attempt.value), :client(client), :coordinator)
  }
}

fn FastRun.hear(edit self, client: ClientId, slot: SlotId, decision: Vote?) {
  verdict = @clients[client].hear(slot, decision) else return
  match verdict {
    :won(value) => {
      @outcomes[value].win = Win { slot, latency: @cluster.now() - @scenario.proposals[value].at }
    }
    :lost(value) => {
      @outcomes[value].slots_lost += 1
      @propose(value)
    }
  }
}
