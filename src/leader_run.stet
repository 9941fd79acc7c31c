// Plays a schedule with a steady Multi-Paxos leader in the coordinator's place, for comparison.
//
// A client sends its proposal to the leader, which gives it a slot of its own, so nothing collides.
// A majority decides, and the client learns straight from the votes.
import random
import ./client { SlotId }
import ./cluster { Cluster }
import ./messages { Value }
import ./outcome { Outcome, Run, Win }
import ./pacing
import ./placement { none_is_decided_twice, only_losers_move, wins_are_real }
import ./quorums { Quorums }
import ./scenario { Scenario, Waits }
import ./slot { ClientId, Slot }

type Event = start(Value) | timeout(Value) | reaches_leader(Value)

type LeaderRun {
  scenario: read Scenario,
  waits: Waits,
  cluster: Cluster<Event>,
  waiting: Set<Value> = Set(),
  assigned: Map<Value, SlotId> = Map(),  // This survives the leader's crashes.
  outcomes: List<Outcome>,
}
  claim only_losers_move(@cluster.slots, @assigned)
  claim wins_are_real(@cluster.slots, @outcomes)

pub fn run(scenario: Scenario, take rng: random.Rng) -> Run {
  claim none_is_decided_twice(result.slots)
  claim wins_are_real(result.slots, result.outcomes)

  with_majority = Scenario { ..scenario, quorums: Quorums.usual(scenario.voters.size) }
  var world = LeaderRun {
    scenario,
    waits: scenario.waits(),
    cluster: Cluster(with_majority, :classic, rng),
    outcomes: List.filled(scenario.proposals.size, Outcome {}),
  }

  for value, proposal in scenario.proposals { world.cluster.schedule(proposal.at, :start(value)) }
  while world.cluster.next() is some(notice) {
    match notice {
      :own(:start(value)) => world.ask_leader(value)
      :own(:timeout(value)) => world.time_out(value)
      :own(:reaches_leader(value)) => world.lead(value)
      :heard(client, slot, some(decision)) => world.learn(client, slot, decision.value)
      :heard(_, _, none) => {}
    }
  }

  proof placement.only_the_latest_can_win(world.cluster.slots, world.assigned)
  Run { slots: world.cluster.slots, outcomes: world.outcomes }
}

fn LeaderRun.ask_leader(edit self, value: Value) {
  @waiting.add(value)
  @cluster.send_own(
    :client(@scenario.proposals[value].client),
    :coordinator,
    :reaches_leader(value),
  )
  timeout = pacing.next_timeout(@waits.timeout, @waited(value))
  @cluster.schedule(@cluster.now() + timeout, :timeout(value))
}

fn LeaderRun.time_out(edit self, value: Value) {
  if @waited(value) >= @waits.patience { @waiting.swap_remove(value) }
  if @waiting.has(value) { @ask_leader(value) }
}

fn LeaderRun.lead(edit self, value: Value) {
  if not @assigned.has(value) {
    slot = @assigned.size
    @assigned[value] = slot
    @cluster.propose(slot, value)
    prepare_at_once(edit @cluster.slots[slot].state, value)
  }

  client = @scenario.proposals[value].client
  @cluster.deliver(@assigned[value], :propose(value), :client(client), :coordinator)
}

// A real leader collects promises for all of its slots in advance, so here they take no time.
fn prepare_at_once(edit slot: Slot, value: Value) {
  claim (old slot).leads_to(slot)

  prepare = slot.deliver(:propose(value), :coordinator) else panic("a new slot opens a round")
  for id in 0..slot.quorums.voters {
    promise = slot.deliver(prepare.message, :voter(id)) else panic("a new voter promises")
    _ = slot.deliver(promise.message, :coordinator)
  }
}

fn LeaderRun.learn(edit self, client: ClientId, slot: SlotId, value: Value) {
  proved require placement.is_decided_in(@cluster.slots, slot, value)

  if client == @scenario.proposals[value].client and @waiting.swap_remove(value) {
    @outcomes[value].win = Win { slot, latency: @waited(value) }
  }
}

fn LeaderRun.waited(self, value: Value) -> Duration {
  @cluster.now() - @scenario.proposals[value].at
}
