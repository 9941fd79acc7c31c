// Every node's state for one slot, and the messages that have been sent about it.
//
// The caller plays the network. It may deliver any message that was sent, to any node, in any
// order, many times or never.
import ./coordinator { Coordinator, RecoveryMode }
import ./learner { Learner }
import ./messages { Message, Value, Vote, VoterId }
import ./quorums { Quorums }
import ./voter { Voter }

pub type ClientId = Int  // a position in the list of clients
pub type Node = voter(VoterId) | client(ClientId) | coordinator
pub data Reply { message: Message, is_repeat: Bool }

pub type Slot {
  pub readonly quorums: Quorums,
  pub readonly voters: List<Voter>,
  pub readonly coordinator: Coordinator,
  pub readonly clients: List<Learner>,
  pub readonly sent: Set<Message>,
}

pub fn Slot.new(quorums: Quorums, mode: RecoveryMode, clients: Size) -> Slot {
  Slot {
    quorums,
    voters: List.filled(quorums.voters, Voter {}),
    coordinator: Coordinator { mode, learner: Learner(quorums) },
    clients: List.filled(clients, Learner(quorums)),
    sent: Set(),
  }
}

pub fn Slot.propose(edit self, value: Value) { @sent.add(:propose(value)) }

pub fn Slot.deliver(edit self, message: Message, to: Node) -> Reply? {
  require @sent.has(message)

  match to {
    :voter(id) => @deliver_to_voter(message, id)
    :coordinator => @deliver_to_coordinator(message)
    :client(id) => {
      @clients[id].receive(@quorums, message)
      none
    }
  }
}

pub fn Slot.restart_coordinator(edit self) { @coordinator.restart(@quorums) }

fn Slot.deliver_to_voter(edit self, message: Message, id: VoterId) -> Reply? {
  reply = @voters[id].receive(id, message)
  record(edit @sent, reply)
}

fn Slot.deliver_to_coordinator(edit self, message: Message) -> Reply? {
  reply = @coordinator.receive(@quorums, message)
  record(edit @sent, reply)
}

fn record(edit sent: Set<Message>, reply: Message?) -> Reply? {
  message = try reply
  Reply { message, is_repeat: not sent.add(message) }
}

// The different votes that were cast, in order of round and then of value.
pub fn Slot.votes(self) -> List<Vote> {
  var votes = List<Vote>()
  for message in @sent {
    if message is :voted(_, vote) { votes.push_unique(vote) }
  }

  votes.sorted_by(vote => (vote.round, vote.value))
}

pub fn Slot.voters_for(self, vote: Vote) -> List<VoterId> {
  List.filled_by(@quorums.voters, id => id).filter(id => @sent.has(:voted(id, vote)))
}

// The earliest vote that a quorum cast, whether or not any node has found out.
pub fn Slot.decision(self) -> Vote? {
  @votes().first_where(vote => @voters_for(vote).size >= @quorums.needed_in(vote.round))
}
