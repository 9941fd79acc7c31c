test "the first proposal gets the fast vote" {
  var voter = Voter {}
  expect voter.receive(3, :propose(7)) == :voted(3, fast_vote(7))
  expect voter.receive(3, :propose(8)) == :voted(3, fast_vote(7))
}

test "a promise reports the last vote, as often as it's asked for" {
  var voter = Voter {}
  _ = voter.receive(3, :propose(7))
  expect voter.receive(3, :prepare(1)) == :promise(3, 1, fast_vote(7))
  expect voter.receive(3, :prepare(1)) == :promise(3, 1, fast_vote(7))
}

test "a promise shuts out every earlier round" {
  var voter = Voter {}
  expect voter.receive(3, :prepare(2)) == :promise(3, 2, none)
  expect voter.receive(3, :propose(7)) is none
  expect voter.receive(3, :prepare(1)) is none
  expect voter.receive(3, :accept(Vote { round: 1, value: 7 })) is none

  vote = Vote { round: 2, value: 8 }
  expect voter.receive(3, :accept(vote)) == :voted(3, vote)
}

test "a classic vote shuts out the fast round, even without a promise" {
  var voter = Voter {}
  vote = Vote { round: 1, value: 8 }
  expect voter.receive(3, :accept(vote)) == :voted(3, vote)
  expect voter.receive(3, :propose(7)) == :voted(3, vote)
}
