import random

// Delivers a message to these voters, and their replies to the coordinator.
fn Slot.ask(edit self, voters: [VoterId], message: Message) {
  for id in voters {
    if @deliver(message, :voter(id)) is some(reply) { _ = @deliver(reply.message, :coordinator) }
  }
}

test "a fast win that the coordinator never saw survives recovery and a restart" {
  var slot = Slot(Quorums.usual(5), each(RecoveryMode.all), 0)
  slot.propose(7)
  slot.propose(8, is_urgent: each(false, true))
  for id, value in [8, 7, 7, 7, 7] { _ = slot.deliver(:propose(value), :voter(id)) }
  expect slot.decision() == fast_vote(7)

  for round in 1..=2 {
    _ = slot.deliver(:propose(8), :coordinator)
    slot.ask([0, 1, 2], :prepare(round))
    slot.ask([2, 3, 4], :accept(Vote { round, value: 7 }))
    expect slot.coordinator.learner.decision == Vote { round, value: 7 }
    slot.restart_coordinator()
  }
}

test "an urgent proposal still goes first after a restart" {
  var slot = Slot(Quorums.new(3, 3, 2), each(RecoveryMode.all), 0)
  slot.propose(7)
  slot.propose(8, is_urgent: true)
  slot.ask([0], :propose(7))
  slot.ask([1], :propose(8))
  slot.restart_coordinator()

  _ = slot.deliver(:propose(7), :coordinator)
  slot.ask([0, 1], :prepare(2))
  expect slot.sent.has(:accept(Vote { round: 2, value: 8 }))
}

test "a classic win survives a restart, though an urgent vote then comes to light" {
  var slot = Slot(Quorums.new(3, 3, 2), each(RecoveryMode.all), 0)
  slot.propose(7)
  slot.propose(8, is_urgent: true)
  slot.ask([0, 1], :propose(7))
  _ = slot.deliver(:propose(8), :voter(2))
  _ = slot.deliver(:propose(7), :coordinator)
  if slot.sent.has(:prepare(1)) { slot.ask([0, 1], :prepare(1)) }
  slot.ask([0, 1], :accept(Vote { round: 1, value: 7 }))
  expect slot.decision() == Vote { round: 1, value: 7 }
  slot.restart_coordinator()

  _ = slot.deliver(:propose(8), :coordinator)
  slot.ask([2, 1], :prepare(2))
  expect slot.sent.has(:accept(Vote { round: 2, value: 7 }))
}

// The fast quorum is 4, and nobody hears these votes. Recovery then decides the slot.
test "a slot is split if rivals have fast votes and none has a quorum" {
  (values, is_split): (List<Value>, Bool) = each(
    ([], false),
    ([7], false),
    ([7, 7, 7], false),
    ([8, 7, 7, 7, 7], false),
    ([7, 8], true),
    ([7, 7, 7, 8], true),
    ([7, 7, 8, 8, 9], true),
  )
  var slot = Slot(Quorums.usual(5), :classic, 0)
  for value in 7..=9 { slot.propose(value) }
  for id, value in values { _ = slot.deliver(:propose(value), :voter(id)) }
  expect slot.is_split() == is_split

  _ = slot.deliver(:propose(9), :coordinator)
  slot.ask([2, 3, 4], :prepare(1))
  :accepting(_, choice) = slot.coordinator.phase else panic("three promises are enough")
  slot.ask([2, 3, 4], :accept(Vote { round: 1, value: choice.value }))
  expect slot.decision() is not none and slot.is_split() == is_split
}

test "a reply says whether it has been sent before" {
  var slot = Slot(Quorums.usual(3), :classic, 0)
  slot.propose(7)
  expect slot.deliver(:propose(7), :voter(0))?.is_repeat == false
  expect slot.deliver(:propose(7), :voter(0))?.is_repeat == true
  expect slot.decision() is none
}

test "all agree, however messages are reordered, repeated and lost" (
  seed: u32,
  mode: RecoveryMode,
  is_urgent: [Bool; 3],
) {
  var rng = random.new(seed)
  var slot = Slot(Quorums.usual(rng.between(1, 5)), mode, 2)
  nodes =
    List.filled_by(slot.voters.size, id => Node.voter(id)) + [:client(0), :client(1), :coordinator]
  for value in 0..3 { slot.propose(value, is_urgent[value]) }
  for _ in 0..2000 {
    if rng.below(200) == 0 { slot.restart_coordinator() }
    message = slot.sent.key_at(rng.below(slot.sent.size))
    _ = slot.deliver(message, nodes[rng.below(nodes.size)])
  }

  winner = slot.decision()?.value
  for vote in slot.votes() {
    needed = if vote.round == 0 { slot.quorums.fast } else { slot.quorums.classic }
    if slot.voters_for(vote).size >= needed { expect winner == vote.value }
  }

  for client in slot.clients {
    if client.decision is some(vote) { expect winner == vote.value }
  }
}
