// Runs the voters and the coordinator of every slot on the simulated network. The caller plays the
// clients, and has events of its own, of type `Own`, such as their timers.
import random
import ./client { SlotId }
import ./coordinator { RecoveryMode }
import ./messages { Message, Value, Vote }
import ./network { Network }
import ./outcome { SlotRecord }
import ./placement { all_lead_to }
import ./scenario { Scenario }
import ./slot { ClientId, Node, Reply, Slot }

pub type Cluster<Own> {
  scenario: read Scenario,
  network: Network<Event<Own>>,
  blank: Slot,
  pub slots: List<SlotRecord>,
  in_memory: Set<SlotId> = Set(),  // all that the coordinator has heard of since its last crash
}
  claim @blank.sent.is_empty()

type Event<Own> = arrival(Envelope) | coordinator_crash | own(Own)
data Envelope { slot: SlotId, message: Message, from: Node, to: Node } where acts_on(to, message)

fn acts_on(node: Node, message: Message) -> Bool {
  match node {
    :voter(_) => message is :propose(_) | :prepare(_) | :accept(_)
    :client(_) => message is :voted(_, _) | :decided(_)
    :coordinator => message is :propose(_) | :voted(_, _) | :promise(_, _, _)
  }
}

pub type Notice<Own> = heard(ClientId, SlotId, decision: Vote?) | own(Own)

pub fn Cluster.new<Own>(
  scenario: read Scenario,
  mode: RecoveryMode,
  take rng: random.Rng,
) -> Cluster<Own> {
  var network = Network<Event<Own>>(scenario, rng)
  for outage in scenario.outages {
    if outage.node is :coordinator { network.schedule(outage.from, :coordinator_crash) }
  }

  Cluster {
    scenario,
    network,
    blank: Slot(scenario.quorums, mode, scenario.clients.size),
    slots: [],
  }
}

pub fn Cluster.now(self) -> Duration { @network.now }

pub fn Cluster.schedule(edit self, at: Duration, take event: Own) {
  @network.schedule(at, :own(event))
}

// Puts a value in a slot, which may be a new one, so that its client can send it.
pub fn Cluster.propose(edit self, slot: SlotId, value: Value, is_urgent: Bool = false) {
  claim placement.adds_proposal(old @slots, @slots, slot, value)

  while @slots.size <= slot { @slots.push(SlotRecord { state: @blank }) }

  @slots[slot].state.propose(value, is_urgent)
}

pub fn Cluster.send(edit self, slot: SlotId, message: Message, from: Node, to: Node) {
  @network.send(from, to, :arrival(Envelope { slot, message, from, to }))
}

pub fn Cluster.send_own(edit self, from: Node, to: Node, take arrival: Own) {
  @network.send(from, to, :own(arrival))
}

pub fn Cluster.send_to_voters(edit self, slot: SlotId, message: Message, from: Node) {
  for id in 0..@scenario.voters.size { @send(slot, message, from, :voter(id)) }
}

fn Cluster.send_to_clients(edit self, slot: SlotId, message: Message, from: Node) {
  for id in 0..@scenario.clients.size { @send(slot, message, from, :client(id)) }
}

// Runs until there's something for the caller to handle. Returns none once all is quiet.
pub fn Cluster.next(edit self) -> Notice<Own>? {
  claim all_lead_to(old @slots, @slots)
  claim if result is some(:heard(_, slot, some(vote))) {
    placement.is_decided_in(@slots, slot, vote.value)
  }

  loop {
    match take (try @network.next()) {
      :own(event) => return :own(event)
      :coordinator_crash => @restart_coordinator()
      :arrival(Envelope { slot, message, from, to }) => {
        @deliver(slot, message, from, to)
        if to is :client(id) { return :heard(id, slot, @slots[slot].state.known_to(id)) }
      }
    }
  }
}

fn Cluster.restart_coordinator(edit self) {
  claim all_lead_to(old @slots, @slots)

  for slot in replace(edit @in_memory, Set()) { @slots[slot].state.restart_coordinator() }
}

pub fn Cluster.deliver(edit self, slot: SlotId, message: Message, from: Node, to: Node) {
  claim all_lead_to(old @slots, @slots)

  if to is :coordinator { @in_memory.add(slot) }
  reply = @slots[slot].deliver(message, to, @network.now) else return
  @route(slot, reply, to, from)
}

// A vote or a decision that's new to its sender goes to all who learn from it, and a repeat just to
// the node that asked.
fn Cluster.route(edit self, slot: SlotId, reply: Reply, from: Node, asker: Node) {
  match reply.message {
    :voted(_, _) if reply.is_repeat => @send(slot, reply.message, from, asker)
    :voted(_, _) => {
      @send(slot, reply.message, from, :coordinator)
      @send_to_clients(slot, reply.message, from)
    }
    :decided(_) if asker is :client(_) => @send(slot, reply.message, from, asker)
    :decided(_) => @send_to_clients(slot, reply.message, from)
    :promise(_, _, _) => @send(slot, reply.message, from, :coordinator)
    :propose(_) | :prepare(_) | :accept(_) => @send_to_voters(slot, reply.message, from)
  }
}
