import random
import ./messages { fast_vote }

const fast = fast_vote(7)
const classic = Vote { round: 1, value: 7 }

// Five voters have a fast quorum of 4 and a classic quorum of 3.
fn decision_after(received: [Message]) -> Vote? {
  var learner = Learner(Quorums.usual(5))
  for message in received { learner.receive(Quorums.usual(5), message) }
  learner.decision
}

fn votes(voters: [Int], vote: Vote) -> List<Message> { voters.map(id => Message.voted(id, vote)) }

test "the fast round needs the larger quorum" {
  expect decision_after(votes([0, 1, 2], fast)) is none
  expect decision_after(votes([0, 1, 2, 4], fast)) == fast
  expect decision_after(votes([0, 1, 2], classic)) == classic
}

test "a repeated vote counts once" { expect decision_after(votes([0, 1, 1, 0], classic)) is none }

test "votes from different rounds don't add up" {
  expect decision_after(votes([0, 1, 2], fast) + votes([3, 4], classic)) is none
}

test "a late fast vote doesn't hide a classic one" {
  expect decision_after(votes([0, 1], classic) + votes([0], fast) + votes([2], classic)) == classic
}

test "the coordinator's word is enough" { expect decision_after([:decided(fast)]) == fast }

test "a node knows the decision as soon as it has had a quorum's votes, in any order" (seed: u32) {
  var rng = random.new(seed)
  quorums = Quorums.usual(rng.between(1, 7))
  var cast = List<(Int, Vote)>()
  for voter in 0..quorums.voters {
    cast.push((voter, fast_vote(if rng.chance(0.8) { 7 } else { 8 })))
    for round in 1..=2 { cast.push((voter, Vote { round, value: 7 })) }
  }

  var learner = Learner(quorums), backers = Map<Vote, Set<Int>>()
  var first_quorum: Vote? = none
  for _ in 0..cast.size * 2 {
    (voter, vote) = cast[rng.below(cast.size)]
    learner.receive(quorums, :voted(voter, vote))

    backers.get_or_insert(vote, Set()).add(voter)
    needed = if vote.round == 0 { quorums.fast } else { quorums.classic }
    if first_quorum is none and backers[vote].size >= needed { first_quorum = vote }
    expect learner.decision == first_quorum
  }
}
