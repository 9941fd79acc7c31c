const fallback = 99

fn fast(value: Value) -> Report { :voted(fast_vote(value)) }
fn classic(round: Round, value: Value) -> Report { :voted(Vote { round, value }) }

// Five voters have a fast quorum of 4 and a classic quorum of 3.
fn choice_of_five(reports: [Report], urgent: [Value] = []) -> Choice {
  choose(Quorums.usual(5), reports, fallback, urgent)
}

test "a value is kept if the silent voters could complete its quorum" {
  expect choice_of_five([fast(2), fast(1), fast(1), :silent, :silent])
    == Choice { value: 1, reason: :could_have_won }
}

test "a voter that promised without voting counts for nobody" {
  expect choice_of_five([fast(2), fast(1), fast(1), :no_vote, :silent])
    == Choice { value: 1, reason: :free(:most_votes) }
}

test "a tie goes to the first voter's value" {
  expect choice_of_five([fast(2), fast(1), fast(2), fast(1), :silent])
    == Choice { value: 2, reason: :free(:most_votes) }
}

test "with no votes, the fallback is chosen" {
  expect choice_of_five([:no_vote, :no_vote, :no_vote, :silent, :silent])
    == Choice { value: fallback, reason: :free(:prompted) }
}

test "the latest classic vote outranks all the others" {
  expect choice_of_five([fast(1), classic(2, 3), classic(1, 2), fast(1), :silent])
    == Choice { value: 3, reason: :earlier_recovery(2) }
}

test "where any value is safe, an urgent one goes before one with more votes" {
  expect choice_of_five([fast(1), fast(1), fast(1), fast(2), fast(3)], urgent: [3])
    == Choice { value: 3, reason: :free(:urgent) }
}

test "among urgent values, the most votes win, and a tie goes to the first voter's" {
  expect choice_of_five([fast(1), fast(2), fast(3), fast(3), fast(1)], urgent: [2, 3])
    == Choice { value: 3, reason: :free(:urgent) }
  expect choice_of_five([fast(1), fast(3), fast(2), fast(1), :silent], urgent: [2, 3])
    == Choice { value: 3, reason: :free(:urgent) }
}

test "urgency is only the reason if it changed the pick" {
  tied = [fast(2), fast(1), fast(2), fast(1), Report.silent]
  expect choice_of_five(tied, urgent: [1]) == Choice { value: 1, reason: :free(:urgent) }
  expect choice_of_five(tied, urgent: [2]) == Choice { value: 2, reason: :free(:most_votes) }
  expect choice_of_five(tied, urgent: [1, 2]) == Choice { value: 2, reason: :free(:most_votes) }
}

test "an urgent value needs a reported vote, even if it prompted the round" {
  expect choice_of_five([fast(1), :no_vote, :no_vote, :silent, :silent], urgent: [2, fallback])
    == Choice { value: 1, reason: :free(:most_votes) }
}

test "an urgent value doesn't displace one that may have been decided" {
  expect choice_of_five([fast(2), fast(1), fast(1), :silent, :silent], urgent: [2])
    == Choice { value: 1, reason: :could_have_won }
  expect choice_of_five([fast(2), fast(2), classic(1, 1), :silent, :silent], urgent: [2])
    == Choice { value: 1, reason: :earlier_recovery(1) }
}

// Every list of `size` numbers that are below `base`.
fn combinations(size: Size, base: Int) -> List<List<Int>> {
  List.filled_by(base.pow(size), code => List.filled_by(size, at => code / base.pow(at) % base))
}

test "a real winner is kept, whoever voted for it, whoever reports and whatever is urgent" {
  urgent: List<Value> = each([], [2], [0, 1, 2])
  quorums = each(Quorums.new(3, 3, 2), Quorums.new(4, 3, 3), Quorums.usual(5), Quorums.new(6, 4, 5))
  for cast in combinations(quorums.voters, 3) {
    if cast.count(value => value == 1) < quorums.fast { continue }
    for heard in combinations(quorums.voters, 2) {
      if heard.sum() < quorums.classic { continue }
      reports =
        List.filled_by(cast.size, id => if heard[id] == 1 { fast(cast[id]) } else { :silent })
      expect choose(quorums, reports, fallback, urgent)
        == Choice { value: 1, reason: :could_have_won }
    }
  }
}
