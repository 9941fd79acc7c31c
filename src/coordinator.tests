import ./messages { fast_vote }

// The fast quorum is 4, and the classic quorum is 3.
const five = Quorums.usual(5)

fn fresh(mode: RecoveryMode) -> Coordinator { Coordinator { mode, learner: Learner(five) } }

// Passes on a fast vote from each voter in turn, and returns the replies.
fn Coordinator.watch(edit self, values: [Value]) -> List<Message> {
  var replies = List<Message>()
  for voter, value in values {
    if @receive(five, :voted(voter, fast_vote(value))) is some(reply) { replies.push(reply) }
  }

  replies
}

test "a fast quorum needs no recovery, and a late client is told of it" {
  var node = fresh(each(RecoveryMode.all))
  expect node.watch([7, 8, 7, 7, 7]) == [:decided(fast_vote(7))]
  expect node.receive(five, :propose(8)) == :decided(fast_vote(7))
}

test "while a value can still win, only a client's timeout starts recovery" {
  var node = fresh(:classic)
  expect node.watch([7, 8, 7, 7]).is_empty()
  expect node.receive(five, :propose(8)) == :prepare(1)
  expect node.receive(five, :propose(8)) == :prepare(1)
}

test "split votes start a classic round, whose value never changes" {
  var node = fresh(:classic)
  expect node.watch([7, 8, 7, 8]) == [:prepare(1)]
  expect node.receive(five, :promise(0, 1, fast_vote(7))) is none
  expect node.receive(five, :promise(1, 1, fast_vote(8))) is none
  expect node.receive(five, :promise(1, 1, fast_vote(8))) is none
  expect node.receive(five, :promise(3, 1, fast_vote(8))) == :accept(Vote { round: 1, value: 8 })
  expect node.receive(five, :promise(2, 1, fast_vote(7))) is none
  expect node.receive(five, :propose(7)) == :accept(Vote { round: 1, value: 8 })
}

test "coordinated recovery skips the promises" {
  var node = fresh(:coordinated)
  expect node.watch([7, 8, 7, 8]) == [:accept(Vote { round: 1, value: 7 })]
}

test "after a restart, a new round needs new promises" {
  var node = fresh(each(RecoveryMode.all))
  _ = node.watch([7, 8, 7, 8])
  node.restart(five)
  expect node.watch([7, 8, 7, 8]).is_empty()
  expect node.receive(five, :propose(9)) == :prepare(2)
  for voter in 0..5 { expect node.receive(five, :promise(voter, 1, none)) is none }
}
