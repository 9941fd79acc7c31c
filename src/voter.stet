// A voter's rules for one slot. A real voter would save this state before it replies.
import ./messages { Message, Round, Vote, VoterId, fast_round, fast_vote }

pub data Voter { promised: Round = fast_round, last: Vote? = none }

// A voter votes once in a round, and never goes back to an earlier one.
pub fn Voter.can_vote_in(self, round: Round) -> Bool {
  round >= @promised and not (@last is some(vote) and vote.round >= round)
}

// Returns the reply, if there is one.
pub fn Voter.receive(edit self, id: VoterId, message: Message) -> Message? {
  match message {
    :propose(value) => @vote(id, fast_vote(value))
    :accept(vote) => @vote(id, vote)
    :prepare(round) => @promise(id, round)
    :voted(_, _) | :promise(_, _, _) | :decided(_) => none
  }
}

// A voter that can't cast this vote repeats its last one, which may have been lost.
fn Voter.vote(edit self, id: VoterId, wanted: Vote) -> Message? {
  if @can_vote_in(wanted.round) { @last = wanted }
  :voted(id, try @last)
}

fn Voter.promise(edit self, id: VoterId, round: Round) -> Message? {
  if not @can_vote_in(round) { return none }
  @promised = round
  :promise(id, round, @last)
}
