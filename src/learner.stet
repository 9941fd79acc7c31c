// How a client or the coordinator finds out what one slot has decided.
import ./messages { Message, Report, Vote }
import ./quorums { Quorums }

pub data Learner { heard: List<Report>, decision: Vote? = none }

pub fn Learner.new(quorums: Quorums) -> Learner {
  Learner { heard: List.filled(quorums.voters, Report.silent) }
}

pub fn Learner.receive(edit self, quorums: Quorums, message: Message) {
  if @decision is not none { return }

  match message {
    :voted(voter, vote) => {
      // Votes can arrive out of order.
      if @heard[voter] is :voted(known) and known.round >= vote.round { return }
      @heard[voter] = :voted(vote)
      if @heard.count(report => report == :voted(vote)) >= quorums.needed_in(vote.round) {
        @decision = vote
      }
    }
    :decided(vote) => @decision = vote
    :propose(_) | :prepare(_) | :promise(_, _, _) | :accept(_) => {}
  }
}
