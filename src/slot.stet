// Every node's state for one slot, and the messages that have been sent about it.
//
// The caller plays the network. It may deliver any message that was sent, to any node, in any
// order, many times or never.
import ./coordinator { Coordinator, RecoveryMode }
import ./learner { Learner }
import ./messages { Message, Value, Vote, VoterId, fast_round, fast_vote }
import ./quorums { Quorums }
import ./safety { History }
import ./voter { Voter }

pub type ClientId = Int  // a position in the list of clients
pub type Node = voter(VoterId) | client(ClientId) | coordinator
pub data Reply { message: Message, is_repeat: Bool }

pub type Slot {
  pub readonly quorums: Quorums,
  pub readonly voters: List<Voter>,
  pub readonly coordinator: Coordinator,
  pub readonly clients: List<Learner>,
  pub readonly sent: Set<Message>,
}
  claim history_of(@quorums, @voters, @sent).is_sound()
  claim history_of(@quorums, @voters, @sent).explains_coordinator(@coordinator)
  claim every client in @clients {
    history_of(@quorums, @voters, @sent).explains_learner(client)
  }

  // Nothing is unsent, so what's decided stays decided.
  claim every method {
    every message: Message {
      if (old @sent).has(message) { @sent.has(message) }
    }
  }

spec fn Slot.history(self) -> History { history_of(@quorums, @voters, @sent) }

spec fn history_of(quorums: Quorums, voters: List<Voter>, sent: Set<Message>) -> History {
  History { quorums, voters, sent: SpecSet.of(sent.keys()) }
}

pub spec fn Slot.has_proposal(self, value: Value) -> Bool { @sent.has(:propose(value)) }

pub spec fn Slot.has_decided(self, value: Value) -> Bool {
  opaque
  any vote: Vote { @history().is_decided(vote) and vote.value == value }
}

pub spec fn Slot.has_rejected(self, value: Value) -> Bool {
  any winner: Value { @has_decided(winner) and winner != value }
}

pub spec fn Slot.keeps_decisions(self, later: Slot) -> Bool {
  every value: Value {
    if @has_decided(value) { later.has_decided(value) }
  }
}

// The nodes of a slot never make up a proposal, or undo a decision.
pub spec fn Slot.leads_to(self, later: Slot) -> Bool {
  @keeps_decisions(later)
    and every value: Value { later.has_proposal(value) == @has_proposal(value) }
}

proof fn decisions_last(slot: Slot, later: Slot) {
  require later.quorums == slot.quorums
  require every message: Message {
    if slot.sent.has(message) { later.sent.has(message) }
  }

  claim slot.keeps_decisions(later)

  prove every message: Message {
    if slot.history().sent.has(message) { later.history().sent.has(message) }
  }
}

pub proof fn winner_was_proposed_and_never_loses(slot: Slot) {
  claim every value: Value {
    if slot.has_decided(value) { slot.has_proposal(value) and not slot.has_rejected(value) }
  }

  prove every a: Vote, b: Vote {
    if slot.history().is_decided(a) and slot.history().is_decided(b) {
      a.value == b.value and slot.has_proposal(a.value)
    }
  } by {
    decides_at_most_one_value(slot, a, b)
    decides_only_a_proposal(slot, a)
  }
}

pub proof fn decides_at_most_one_value(slot: Slot, a: Vote, b: Vote) {
  require slot.history().is_decided(a), slot.history().is_decided(b)
  claim a.value == b.value

  safety.decisions_agree(slot.history(), a, b)
}

pub proof fn decides_only_a_proposal(slot: Slot, vote: Vote) {
  require slot.history().is_decided(vote)
  claim slot.sent.has(:propose(vote.value))

  safety.decision_was_asked_for(slot.history(), vote)
}

pub proof fn nodes_only_learn_decisions(slot: Slot, node: Learner) {
  require node == slot.coordinator.learner or slot.clients.has(node)
  claim if node.decision is some(vote) { slot.history().is_decided(vote) }
}

// If a value has won the fast round, or still might, no classic round has asked for another.
pub proof fn recovery_keeps_a_possible_winner(slot: Slot, value: Value, asked: Vote) {
  require slot.history().is_possible(fast_vote(value)), slot.sent.has(:accept(asked))
  claim asked.value == value
}

pub fn Slot.new(quorums: Quorums, mode: RecoveryMode, clients: Size) -> Slot {
  claim result.sent.is_empty()

  Slot {
    quorums,
    voters: List.filled(quorums.voters, Voter {}),
    coordinator: Coordinator { mode, learner: Learner(quorums) },
    clients: List.filled(clients, Learner(quorums)),
    sent: Set(),
  }
}

pub fn Slot.propose(edit self, value: Value, is_urgent: Bool = false) {
  claim every other: Value {
    @has_proposal(other) == (other == value or (old self).has_proposal(other))
  }

  claim (old self).keeps_decisions(self) by { decisions_last(old self, self) }

  if is_urgent { @coordinator.urgent.push(value) }

  spec before = history_of(@quorums, @voters, @sent)
  @sent.add(:propose(value))
  spec after = history_of(@quorums, @voters, @sent)
  proof safety.client_step(before, after, value, @coordinator)
  proof safety.knowledge_lasts(before, after)
}

pub fn Slot.deliver(edit self, message: Message, to: Node) -> Reply? {
  require @sent.has(message)
  claim (old self).leads_to(self) by { decisions_last(old self, self) }

  match to {
    :voter(id) => @deliver_to_voter(message, id)
    :coordinator => @deliver_to_coordinator(message)
    :client(id) => {
      @deliver_to_client(message, id)
      none
    }
  }
}

pub fn Slot.restart_coordinator(edit self) {
  claim (old self).leads_to(self)

  @coordinator.restart(@quorums)
}

fn Slot.deliver_to_voter(edit self, message: Message, id: VoterId) -> Reply? {
  proved require @sent.has(message)

  spec before = history_of(@quorums, @voters, @sent)
  answer = @voters[id].receive(id, message)
  reply = record(edit @sent, answer)
  spec after = history_of(@quorums, @voters, @sent)
  proof safety.voter_step(before, after, id, message, answer, @coordinator)
  proof safety.knowledge_lasts(before, after)
  reply
}

fn Slot.deliver_to_coordinator(edit self, message: Message) -> Reply? {
  proved require @sent.has(message)

  spec before = history_of(@quorums, @voters, @sent)
  answer = @coordinator.receive(@quorums, message)
  reply = record(edit @sent, answer)
  spec after = history_of(@quorums, @voters, @sent)
  proof safety.coordinator_step(before, after, old @coordinator, @coordinator, message, answer)
  proof safety.knowledge_lasts(before, after)
  reply
}

fn Slot.deliver_to_client(edit self, message: Message, id: ClientId) {
  proved require @sent.has(message)

  @clients[id].receive(@quorums, message)
  proof safety.learner_step(history_of(@quorums, @voters, @sent), (old @clients)[id], message)
}

fn record(edit sent: Set<Message>, reply: Message?) -> Reply? {
  message = try reply
  Reply { message, is_repeat: not sent.add(message) }
}

// The decision, if this client has learned it.
pub fn Slot.known_to(self, client: ClientId) -> Vote? {
  claim if result is some(vote) { @has_decided(vote.value) }

  @clients[client].decision
}

// The different votes that were cast, in order of round and then of value.
pub fn Slot.votes(self) -> List<Vote> {
  claim every vote: Vote {
    result.has(vote) == any id: VoterId { @sent.has(:voted(id, vote)) }
  }

  claim every later in 0..result.size {
    every at in 0..later {
      (result[at].round, result[at].value) < (result[later].round, result[later].value)
    }
  }

  // The report goes through the rounds as far as the coordinator's.
  claim every vote in result { vote.round <= @coordinator.round }

  var votes = List<Vote>()
  for message in @sent {
    invariant every vote in votes {
      any id: VoterId { @sent.has(:voted(id, vote)) }
    }

    invariant every id: VoterId, vote: Vote {
      if @sent.has(:voted(id, vote)) { votes.has(vote) or _rest.has(:voted(id, vote)) }
    }

    invariant every later in 0..votes.size {
      every at in 0..later { votes[at] != votes[later] }
    }

    if message is :voted(_, vote) { votes.push_unique(vote) }
  }

  votes.sorted_by(vote => (vote.round, vote.value))
}

// The voters that cast this vote, each once and in order.
pub fn Slot.voters_for(self, vote: Vote) -> List<VoterId> {
  claim every id: VoterId { result.has(id) == @sent.has(:voted(id, vote)) }
  claim every at in 1..result.size { result[at - 1] < result[at] }
  claim result.size == range_list(0, @voters.size).count(id => @history().has_voted(id, vote))

  List.filled_by(@quorums.voters, id => id).filter(id => @sent.has(:voted(id, vote)))
}

// The earliest vote that a quorum cast, whether or not any node has found out.
pub fn Slot.decision(self) -> Vote? {
  claim if result is some(vote) { @history().is_decided(vote) }
  claim every vote: Vote {
    if @history().is_decided(vote) { result is some(earliest) and earliest.round <= vote.round }
  }

  votes = @votes()
  prove every vote: Vote {
    if @history().is_decided(vote) { votes.has(vote) }
  } by {
    count_range(range_list(0, @voters.size), id => @history().has_voted(id, vote))
  }

  votes.first_where(vote => @voters_for(vote).size >= @quorums.needed_in(vote.round))
}

// Whether rivals had fast votes and none of them a quorum, whether or not any node has found out.
pub fn Slot.is_split(self) -> Bool {
  claim result
    == (@has_rivals() and not any value: Value { @history().is_decided(fast_vote(value)) })

  @votes().count(vote => vote.round == fast_round) >= 2 and @decision()?.round != fast_round
}

spec fn Slot.has_rivals(self) -> Bool {
  any a: Value, b: Value { a != b and @has_fast_vote_for(a) and @has_fast_vote_for(b) }
}

spec fn Slot.has_fast_vote_for(self, value: Value) -> Bool {
  any id: VoterId { @sent.has(:voted(id, fast_vote(value))) }
}
