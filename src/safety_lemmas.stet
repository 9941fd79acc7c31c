// The proofs that each step of a node keeps the facts in safety.stet, and that they give agreement.
part of safety

pub proof fn decisions_agree(history: History, a: Vote, b: Vote) {
  require history.is_sound(), history.is_decided(a), history.is_decided(b)
  claim a.value == b.value

  decision_was_asked_for(history, a)
  decision_was_asked_for(history, b)
  counts_overlap(
    range_list(0, history.voters.size),
    id => history.has_voted(id, a),
    id => history.has_voted(id, b),
  )
}

pub proof fn decision_was_asked_for(history: History, vote: Vote) {
  require history.is_sound(), history.is_decided(vote)
  claim history.sent.has(:propose(vote.value))
  claim history.is_safe(vote) and history.is_possible(vote)

  count_range(range_list(0, history.voters.size), id => history.has_voted(id, vote))
}

// What's decided stays decided, and what's impossible stays impossible.
proof fn truth_lasts(history: History, later: History) {
  require history.leads_to(later)
  claim every message: Message {
    if history.is_true(message) { later.is_true(message) }
  }
}

pub proof fn knowledge_lasts(history: History, later: History) {
  require history.leads_to(later)
  claim every learner: Learner {
    if history.explains_learner(learner) { later.explains_learner(learner) }
  }
}

proof fn coordinator_stays_explained(
  history: History,
  later: History,
  reply: Message?,
  node: Coordinator,
) {
  require history.leads_to(later), history.sends(reply, later), reply is not some(:accept(_))
  require history.explains_coordinator(node)
  claim later.explains_coordinator(node)
}

// Anything true may be sent, but a round mustn't get two values, and votes need their voter.
proof fn sending_is_sound(history: History, later: History, reply: Message?) {
  require history.is_sound(), history.sends(reply, later), later.voters == history.voters
  require if reply is some(message) { history.may_send(message) }
  claim history.leads_to(later)
  claim later.is_sound()

  truth_lasts(history, later)
}

spec fn History.may_send(self, message: Message) -> Bool {
  @is_true(message)
    and message is not :voted(_, _)
    and if message is :accept(vote) {
      every other: Vote {
        if @sent.has(:accept(other)) and other.round == vote.round { other == vote }
      }
    }
}

pub proof fn client_step(history: History, later: History, value: Value, node: Coordinator) {
  require history.is_sound(), history.explains_coordinator(node)
  require history.sends(:propose(value), later), later.voters == history.voters
  claim history.leads_to(later) and later.is_sound() and later.explains_coordinator(node)

  sending_is_sound(history, later, :propose(value))
}

// This and the other `_after` functions run a node's real rules on a copy, for a lemma to refer to.
fn voter_after(take node: Voter, id: VoterId, message: Message) -> (Voter, Message?) {
  reply = node.receive(id, message)
  (node, reply)
}

pub proof fn voter_step(
  history: History,
  later: History,
  id: VoterId,
  message: Message,
  reply: Message?,
  node: Coordinator,
) {
  require history.is_sound(), history.explains_coordinator(node), history.sent.has(message)
  require 0 <= id < history.voters.size, later.voters.size == history.voters.size
  require later.voters == history.voters.with_item_at(id, later.voters[id])
  require voter_after(history.voters[id], id, message) == (later.voters[id], reply)
  require history.sends(reply, later)
  claim history.leads_to(later) and later.is_sound() and later.explains_coordinator(node)

  truth_lasts(history, later)
  prove later.voters_remember()
  prove later.voters_vote_once()
  coordinator_stays_explained(history, later, reply, node)
}

fn learner_after(take node: Learner, quorums: Quorums, message: Message) -> Learner {
  node.receive(quorums, message)
  node
}

pub proof fn learner_step(history: History, node: Learner, message: Message) {
  require history.is_sound(), history.explains_learner(node), history.sent.has(message)
  claim if learner_after(node, history.quorums, message) returns next {
    history.explains_learner(next)
  }
}

fn coordinator_after(
  take node: Coordinator,
  quorums: Quorums,
  message: Message,
) -> (Coordinator, Message?) {
  reply = node.receive(quorums, message)
  (node, reply)
}

pub proof fn coordinator_step(
  history: History,
  later: History,
  node: Coordinator,
  next: Coordinator,
  message: Message,
  reply: Message?,
) {
  require history.is_sound(), history.explains_coordinator(node), history.sent.has(message)
  require coordinator_after(node, history.quorums, message) == (next, reply)
  require history.sends(reply, later), later.voters == history.voters
  claim history.leads_to(later) and later.is_sound() and later.explains_coordinator(next)

  prove history.is_true(message)

  learner_step(history, node.learner, message)
  prove history.explains_learner(next.learner)
  prove if next.phase is :preparing(reports, _) { history.are_honest(next.round, reports) }
  if node.phase != next.phase and next.phase is :accepting(reports, choice) {
    prove history.are_honest(next.round, reports)
    prove every earlier: Vote {
      if earlier.round < next.round and history.is_possible(earlier) {
        earlier.value == choice.value
      }
    } by {
      choice_is_safe(history, next.round, reports, choice, earlier)
    }

    reports_were_proposed(history, next.round, reports)
    prove history.sent.has(:propose(choice.value))
  }

  sending_is_sound(history, later, reply)
  knowledge_lasts(history, later)
}

proof fn reports_were_proposed(history: History, round: Round, reports: [Report]) {
  require history.is_sound(), history.are_honest(round, reports)
  claim every report in reports {
    if report is :voted(vote) { history.sent.has(:propose(vote.value)) }
  }
}

// The heart of it: from honest reports, recovery chooses the only value that's still possible.
proof fn choice_is_safe(
  history: History,
  round: Round,
  reports: [Report],
  choice: Choice,
  earlier: Vote,
) {
  require history.is_sound(), history.are_honest(round, reports)
  require reports.count(report => report != :silent) >= history.quorums.classic
  require recovery.is_right(history.quorums, reports, choice)
  require earlier.round < round, history.is_possible(earlier)
  claim earlier.value == choice.value

  // One of the voters that may back the earlier vote has reported.
  count_by_position(reports, id => history.may_back(id, earlier), report => allows(report, earlier))
  counts_overlap(reports, report => allows(report, earlier), report => report != :silent)
  if choice.reason is :earlier_recovery(latest_round) {
    latest = Vote { round: latest_round, value: choice.value }
    prove history.sent.has(:accept(latest))
    prove history.is_safe(latest)
  } else {
    prove earlier.round == fast_round
    prove recovery.could_have_won(history.quorums, reports, earlier.value)
  }
}

proof fn count_by_position(reports: [Report], f: fn(Int) -> Bool, g: fn(Report) -> Bool) {
  require every id, report in reports {
    if f(id) { g(report) }
  }

  claim range_list(0, reports.size).count(f) <= reports.count(g)

  if reports.size > 0 { count_by_position(reports[..reports.size - 1], f, g) }
}
