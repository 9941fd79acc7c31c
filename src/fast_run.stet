// Plays a schedule with Fast Paxos: clients send their proposals straight to the voters.
import random
import ./client { Client, SlotId }
import ./cluster { Cluster }
import ./coordinator { RecoveryMode }
import ./messages { Value, Vote }
import ./outcome { Outcome, Run, Win }
import ./pacing
import ./placement { none_is_decided_twice, only_losers_move, wins_are_real }
import ./scenario { Scenario, Waits }
import ./slot { ClientId }

type Timer = start(Value) | timeout(Attempt)
data Attempt { value: Value, slot: SlotId, since: Duration }

type FastRun {
  scenario: read Scenario,
  waits: Waits,
  cluster: Cluster<Timer>,
  clients: List<Client>,
  latest_slots: Map<Value, SlotId> = Map(),  // of the proposals that have started
  outcomes: List<Outcome>,
}
  claim only_losers_move(@cluster.slots, @latest_slots)
  claim wins_are_real(@cluster.slots, @outcomes)

  // Only a proposal's own client waits on it, and only in its latest slot.
  claim every id, client in @clients {
    every slot: SlotId {
      if client.waiting.get(slot) is some(value) {
        @latest_slots.get(value) == slot and @scenario.proposals.get(value)?.client == id
      }
    }
  }

pub fn run(scenario: Scenario, mode: RecoveryMode, take rng: random.Rng) -> Run {
  claim none_is_decided_twice(result.slots)
  claim wins_are_real(result.slots, result.outcomes)

  var world = FastRun {
    scenario,
    waits: scenario.waits(),
    cluster: Cluster(scenario, mode, rng),
    clients: List.filled(scenario.clients.size, Client()),
    outcomes: List.filled(scenario.proposals.size, Outcome {}),
  }

  for value, proposal in scenario.proposals { world.cluster.schedule(proposal.at, :start(value)) }
  while world.cluster.next() is some(notice) {
    match notice {
      :own(:start(value)) => world.start(value)
      :own(:timeout(attempt)) => world.time_out(attempt)
      :heard(client, slot, decision) => world.hear(client, slot, decision)
    }
  }

  proof placement.only_the_latest_can_win(world.cluster.slots, world.latest_slots)
  Run { slots: world.cluster.slots, outcomes: world.outcomes }
}

fn FastRun.start(edit self, value: Value) {
  require not @latest_slots.has(value)

  @propose(value)
}

fn FastRun.propose(edit self, value: Value) {
  proved require every record in @cluster.slots {
    if record.state.has_proposal(value) { record.state.has_rejected(value) }
  }

  proved require every client in @clients {
    every slot: SlotId { client.waiting.get(slot) != value }
  }

  proposal = @scenario.proposals[value]
  slot = @clients[proposal.client].pick_slot(value)
  @latest_slots[value] = slot
  @cluster.propose(slot, value, proposal.is_urgent)
  @ask_voters(Attempt { value, slot, since: @cluster.now() })
}

fn FastRun.ask_voters(edit self, attempt: Attempt) {
  client = @scenario.proposals[attempt.value].client
  @cluster.send_to_voters(attempt.slot, :propose(attempt.value), :client(client))
  timeout = pacing.next_timeout(@waits.timeout, @cluster.now() - attempt.since)
  @cluster.schedule(@cluster.now() + timeout, :timeout(attempt))
}

fn FastRun.time_out(edit self, attempt: Attempt) {
  client = @scenario.proposals[attempt.value].client
  if not @clients[client].is_waiting_on(attempt.slot) { return }

  if @cluster.now() - attempt.since >= @waits.patience {
    @clients[client].give_up(attempt.slot)
  } else {
    @ask_voters(attempt)
    @cluster.send(attempt.slot, :propose(attempt.value), :client(client), :coordinator)
  }
}

fn FastRun.hear(edit self, client: ClientId, slot: SlotId, decision: Vote?) {
  proved require if decision is some(vote) {
    placement.is_decided_in(@cluster.slots, slot, vote.value)
  }

  fate = @clients[client].hear(slot, decision) else return
  match fate {
    :won(value) => {
      @outcomes[value].win = Win { slot, latency: @cluster.now() - @scenario.proposals[value].at }
    }
    :lost(value) => {
      @outcomes[value].slots_lost += 1
      @propose(value)
    }
  }
}
