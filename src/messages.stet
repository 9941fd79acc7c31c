// What the nodes say to each other about one slot.

pub type VoterId = Int  // a position in the list of voters
pub type Value = Int    // a proposal's position in the schedule, so no two proposals are the same
pub type Round = Size

// Clients propose in this round. Every later one is classic, and belongs to the coordinator.
pub const fast_round = 0

pub data Vote { round: Round, value: Value }

pub type Message =
  | propose(Value)                               // from a client
  | voted(voter: VoterId, Vote)                  // from a voter
  | prepare(Round)                               // from the coordinator, to open a classic round
  | promise(voter: VoterId, Round, last: Vote?)  // from a voter, which now shuns earlier rounds
  | accept(Vote)                                 // from the coordinator, which asks for this vote
  | decided(Vote)                                // from the coordinator: this vote had a quorum

// What a node knows of one voter's vote. A list of these has one for each voter.
pub type Report = silent | no_vote | voted(Vote)

pub fn all_silent(voters: Size) -> List<Report> { List.filled(voters, Report.silent) }

pub fn fast_vote(value: Value) -> Vote { Vote { round: fast_round, value } }
