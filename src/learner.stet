// How a client or the coordinator finds out what one slot has decided.
import ./messages { Message, Report, Vote, VoterId, all_silent }
import ./quorums { Quorums }

// `heard` has the votes of each round, since a round can reach its quorum after a later one opens.
pub data Learner { heard: List<List<Report>>, decision: Vote? = none }

pub fn Learner.new(quorums: Quorums) -> Learner { Learner { heard: [all_silent(quorums.voters)] } }

pub fn Learner.receive(edit self, quorums: Quorums, message: Message) {
  if @decision is not none { return }

  match message {
    :voted(voter, vote) => {
      @note(quorums.voters, voter, vote)
      backers = @heard[vote.round].count(report => report == :voted(vote))
      if backers >= quorums.needed_in(vote.round) { @decision = vote }
    }
    :decided(vote) => @decision = vote
    :propose(_) | :prepare(_) | :promise(_, _, _) | :accept(_) => {}
  }
}

fn Learner.note(edit self, voters: Size, voter: VoterId, vote: Vote) {
  claim @heard.size == max(old @heard.size, vote.round + 1)

  // No other vote is forgotten or made up.
  claim every round, reports in @heard {
    before = (old @heard).get(round) else all_silent(voters)
    reports == if round == vote.round { before.with_item_at(voter, :voted(vote)) } else { before }
  }

  if vote.round >= @heard.size { @heard.grow_to(vote.round + 1, all_silent(voters)) }
  @heard[vote.round][voter] = :voted(vote)
}
