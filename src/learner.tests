import ./messages { fast_vote }

const fast = fast_vote(7)
const classic = Vote { round: 1, value: 7 }

// Five voters have a fast quorum of 4 and a classic quorum of 3.
fn decision_after(received: [Message]) -> Vote? {
  var learner = Learner(Quorums.usual(5))
  for message in received { learner.receive(Quorums.usual(5), message) }
  learner.decision
}

fn votes(voters: [Int], vote: Vote) -> List<Message> { voters.map(id => Message.voted(id, vote)) }

test "the fast round needs the larger quorum" {
  expect decision_after(votes([0, 1, 2], fast)) is none
  expect decision_after(votes([0, 1, 2, 4], fast)) == fast
  expect decision_after(votes([0, 1, 2], classic)) == classic
}

test "a repeated vote counts once" { expect decision_after(votes([0, 1, 1, 0], classic)) is none }

test "votes from different rounds don't add up" {
  expect decision_after(votes([0, 1, 2], fast) + votes([3, 4], classic)) is none
}

test "a late fast vote doesn't hide a classic one" {
  expect decision_after(votes([0, 1], classic) + votes([0], fast) + votes([2], classic)) == classic
}

test "the coordinator's word is enough" { expect decision_after([:decided(fast)]) == fast }
