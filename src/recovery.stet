// Works out which value might already have won a slot, from what some of its voters report.
import ./messages { Report, Round, Value, Vote, fast_round, fast_vote }
import ./quorums { Quorums, share_a_voter }

pub data Choice { value: Value, reason: Reason }

pub type Reason =
  | earlier_recovery(Round)  // the latest classic round that anyone voted in had this value
  | could_have_won           // this value might have had a fast quorum
  | free(Preference)         // nothing can have been decided, so any value is safe

pub type Preference =
  | most_votes  // no other has more reported votes
  | urgent      // urgency changed the pick
  | prompted    // no voter reported a vote, and this value prompted the round

// The most votes that a value can have in the fast round: any silent voter may have voted for it.
pub fn best_case(reports: [Report], value: Value) -> Int {
  reports.count(report => report == :silent or report == :voted(fast_vote(value)))
}

// Returns a value that was reported and might have a fast quorum, if there is one.
pub fn possible_winner(quorums: Quorums, reports: [Report]) -> Value? {
  claim if result is some(value) {
    reports.has(:voted(fast_vote(value))) and best_case(reports, value) >= quorums.fast
  } else {
    every value: Value {
      if reports.has(:voted(fast_vote(value))) { best_case(reports, value) < quorums.fast }
    }
  }

  for report in reports {
    :voted(vote) = report else continue
    if vote.round == fast_round and best_case(reports, vote.value) >= quorums.fast {
      return vote.value
    }
  }

  none
}

// Too few voters have said otherwise to rule out a fast quorum for this value.
pub spec fn could_have_won(quorums: Quorums, reports: [Report], value: Value) -> Bool {
  reports.count(report => report == :silent or report == :voted(fast_vote(value))) >= quorums.fast
}

pub spec fn all_are_fast(reports: [Report]) -> Bool {
  every report in reports {
    if report is :voted(vote) { vote.round == fast_round }
  }
}

pub spec fn is_latest(reports: [Report], latest: Vote) -> Bool {
  reports.has(:voted(latest)) and every report in reports {
    if report is :voted(vote) { vote.round <= latest.round }
  }
}

// A classic round has already kept whatever had to be kept, so the latest one is followed. Until
// there's been one, any value that could have won the fast round has to be the one chosen.
pub spec fn is_right(quorums: Quorums, reports: [Report], choice: Choice) -> Bool {
  if choice.reason is :earlier_recovery(round) {
    round != fast_round and is_latest(reports, Vote { round, value: choice.value })
  } else {
    all_are_fast(reports) and every value: Value {
      could_have_won(quorums, reports, value)
        == (choice == Choice { value, reason: :could_have_won })
    }
  }
}

// Of the reported votes that `counts` accepts, this value's is the first to have the most backers.
spec fn is_favorite(reports: [Report], value: Value, counts: fn(Value) -> Bool) -> Bool {
  counts(value) and any first in 0..reports.size {
    reports[first] == :voted(fast_vote(value)) and every id, report in reports {
      if report is :voted(vote) and counts(vote.value) {
        backers(reports, vote) <= backers(reports, fast_vote(value))
          and (id >= first or backers(reports, vote) < backers(reports, fast_vote(value)))
      }
    }
  }
}

spec fn backers(reports: [Report], vote: Vote) -> Int {
  reports.count(report => report == :voted(vote))
}

spec fn shows_urgent(reports: [Report], urgent: [Value]) -> Bool {
  any report in reports { report is :voted(vote) and urgent.has(vote.value) }
}

// Picks the value for a classic round. `fallback` is only used if no voter reports a vote.
// An `urgent` value only goes first if any value is safe, or the slot could be decided twice.
pub fn choose(quorums: Quorums, reports: [Report], fallback: Value, urgent: [Value]) -> Choice {
  require reports.size == quorums.voters
  proved require reports.count(report => report != :silent) >= quorums.classic

  claim is_right(quorums, reports, result)

  // No value is made up.
  claim result.value == fallback
    or any report in reports { report is :voted(vote) and vote.value == result.value }

  // Where any value is safe, the urgent ones come first.
  claim if result.reason is :free(_) and shows_urgent(reports, urgent) {
    is_favorite(reports, result.value, value => urgent.has(value))
  }

  // With no urgent one, it goes by the votes alone.
  claim if not shows_urgent(reports, urgent) { result.reason is not :free(:urgent) }
  claim if result.reason is :free(:most_votes) { is_favorite(reports, result.value, _ => true) }
  claim if result.reason is :free(:prompted) {
    result.value == fallback and every report in reports { report is not :voted(_) }
  }

  prove every value: Value {
    if best_case(reports, value) >= quorums.fast { possible_winner(quorums, reports) == value }
  } by {
    only_possible_winner(quorums, reports, value)
  }

  if latest_vote(reports) is some(latest) and latest.round != fast_round {
    return Choice { value: latest.value, reason: :earlier_recovery(latest.round) }
  }

  if possible_winner(quorums, reports) is some(value) {
    return Choice { value, reason: :could_have_won }
  }

  usual = most_voted(reports, _ => true)
    else return Choice { value: fallback, reason: :free(:prompted) }
  value = most_voted(reports, candidate => urgent.has(candidate)) else usual
  Choice { value, reason: :free(if value == usual { :most_votes } else { :urgent }) }
}

// Urgency changes a pick only where any value is safe and an urgent one has a reported vote. The
// reason says so exactly when it does.
pub proof fn urgency_changes_nothing_else(
  quorums: Quorums,
  reports: [Report],
  fallback: Value,
  urgent: [Value],
) {
  require reports.size == quorums.voters
  require reports.count(report => report != :silent) >= quorums.classic

  claim {
    plain = choose(quorums, reports, fallback, [])
    choice = choose(quorums, reports, fallback, urgent)
    if choice.reason is :free(:urgent) {
      choice.value != plain.value
        and plain.reason is :free(:most_votes)
        and shows_urgent(reports, urgent)
    } else {
      choice == plain
    }
  }
}

fn latest_vote(reports: [Report]) -> Vote? {
  claim if result is some(latest) { reports.has(:voted(latest)) }
  claim every report in reports {
    if report is :voted(vote) { result is some(latest) and vote.round <= latest.round }
  }

  votes(reports).max_by(vote => vote.round)
}

// Only the values that `counts` accepts compete. A tie goes to the first voter's.
fn most_voted(reports: [Report], counts: fn(Value) -> Bool) -> Value? {
  best = try reports.max_by(report => {
    competes = report is :voted(vote) and counts(vote.value)
    if competes { reports.count(other => other == report) } else { 0 }
  })

  if best is :voted(vote) and counts(vote.value) { vote.value } else { none }
}

fn votes(reports: [Report]) -> List<Vote> {
  claim every vote: Vote { result.has(vote) == reports.has(:voted(vote)) }

  reports.filter_map(report => if report is :voted(vote) { some(vote) } else { none })
}

// Once a classic quorum has reported, only one value can have won, and someone has reported it.
proof fn only_possible_winner(quorums: Quorums, reports: [Report], value: Value) {
  require reports.size == quorums.voters
  require reports.count(report => report != :silent) >= quorums.classic
  require best_case(reports, value) >= quorums.fast
  claim possible_winner(quorums, reports) == value

  other = possible_winner(quorums, reports) else value
  share_a_voter(
    quorums,
    reports,
    report => report == :silent or report == :voted(fast_vote(value)),
    report => report == :silent or report == :voted(fast_vote(other)),
    report => report != :silent,
  )
}
