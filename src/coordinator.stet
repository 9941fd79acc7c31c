// The coordinator's rules for one slot. It watches the fast round, and runs a classic round if the
// votes split or a client says that it's tired of waiting. It needs no timer of its own.
import ./learner { Learner }
import ./messages { Message, Report, Round, Value, Vote, VoterId, all_silent, fast_round }
import ./quorums { Quorums }
import ./recovery { Choice }

pub type RecoveryMode =
  | classic      // always ask the voters for promises
  | coordinated  // in round 1, count the fast votes that were heard as promises

pub type Phase =
  | watching
  | preparing(reports: List<Report>, fallback: Value)
  | accepting(reports: List<Report>, Choice)

pub data Coordinator {
  mode: RecoveryMode,
  learner: Learner,
  round: Round = fast_round,
  phase: Phase = :watching,

  // The slot's urgent proposals. This stands in for a mark that every message would carry with its
  // value, so it only counts for values that were reported, and a crash doesn't clear it.
  urgent: List<Value> = [],
}

// Returns the reply, if there is one.
pub fn Coordinator.receive(edit self, quorums: Quorums, message: Message) -> Message? {
  if @learner.decision is some(decision) {
    return if message is :propose(_) { :decided(decision) } else { none }
  }

  match message {
    :voted(voter, vote) => @hear_vote(quorums, voter, vote)
    :propose(value) => @hear_client(quorums, value)
    :promise(voter, round, last) => @hear_promise(quorums, voter, round, last)
    :prepare(_) | :accept(_) | :decided(_) => none
  }
}

// A crash loses all but the round's number, which is saved so that no round is run twice.
pub fn Coordinator.restart(edit self, quorums: Quorums) {
  @learner = Learner(quorums)
  @phase = :watching
}

fn Coordinator.hear_vote(edit self, quorums: Quorums, voter: VoterId, vote: Vote) -> Message? {
  @learner.receive(quorums, :voted(voter, vote))
  if @learner.decision is some(decision) { return :decided(decision) }

  fast_votes = @learner.heard[fast_round]
  is_split = @round == fast_round and recovery.possible_winner(quorums, fast_votes) is none
  if is_split { @open_round(quorums, vote.value) } else { none }
}

// A client only sends its proposal here once it has timed out.
fn Coordinator.hear_client(edit self, quorums: Quorums, value: Value) -> Message? {
  match @phase {
    :watching => @open_round(quorums, value)
    :preparing(_, _) => :prepare(@round)
    :accepting(_, choice) => :accept(Vote { round: @round, value: choice.value })
  }
}

fn Coordinator.hear_promise(
  edit self,
  quorums: Quorums,
  voter: VoterId,
  round: Round,
  last: Vote?,
) -> Message? {
  if round == @round and edit @phase is :preparing(reports, _) {
    reports[voter] = if last is some(vote) { :voted(vote) } else { :no_vote }
  }

  @choose_if_ready(quorums)
}

fn Coordinator.open_round(edit self, quorums: Quorums, fallback: Value) -> Message {
  // A fast vote says all that a promise for round 1 would, since no round comes between the two.
  reuses_votes = @mode == :coordinated and @round == fast_round
  reports = if reuses_votes { @learner.heard[fast_round] } else { all_silent(quorums.voters) }
  @round += 1
  @phase = :preparing(reports, fallback)
  @choose_if_ready(quorums) else :prepare(@round)
}

fn Coordinator.choose_if_ready(edit self, quorums: Quorums) -> Message? {
  :preparing(reports, fallback) = @phase else return none
  if reports.count(report => report != :silent) < quorums.classic { return none }

  choice = recovery.choose(quorums, reports, fallback, @urgent)
  @phase = :accepting(reports, choice)
  :accept(Vote { round: @round, value: choice.value })
}
