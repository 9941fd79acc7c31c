// Why a slot decides at most one value. Nothing here runs: slot.stet claims these facts of its
// state.
//
// The argument is Lamport's. A vote is *possible* while the voters that have cast it, or still may,
// make up a quorum. The coordinator only asks for a vote once every other value is impossible in
// all earlier rounds, and what's impossible stays so, since voters only ever give options up.
import ./coordinator { Coordinator }
import ./learner { Learner }
import ./messages { Message, Report, Round, Value, Vote, VoterId, fast_round, fast_vote }
import ./quorums { Quorums }
import ./recovery { Choice }
import ./voter { Voter }

part safety_lemmas

// All that has happened in a slot.
pub spec data History { quorums: Quorums, voters: List<Voter>, sent: SpecSet<Message> }

pub spec fn History.has_voted(self, id: VoterId, vote: Vote) -> Bool {
  0 <= id < @quorums.voters and @sent.has(:voted(id, vote))
}

spec fn History.quorum_in(self, round: Round) -> Int {
  if round == fast_round { @quorums.fast } else { @quorums.classic }
}

// This is what it means for a slot to decide a value.
pub spec fn History.is_decided(self, vote: Vote) -> Bool {
  range_list(0, @voters.size).count(id => @has_voted(id, vote)) >= @quorum_in(vote.round)
}

spec fn History.may_back(self, id: VoterId, vote: Vote) -> Bool {
  @voters.get(id) is some(voter) and (@has_voted(id, vote) or voter.can_vote_in(vote.round))
}

pub spec fn History.is_possible(self, vote: Vote) -> Bool {
  range_list(0, @voters.size).count(id => @may_back(id, vote)) >= @quorum_in(vote.round)
}

spec fn History.is_safe(self, vote: Vote) -> Bool {
  every earlier: Vote {
    if earlier.round < vote.round and @is_possible(earlier) { earlier.value == vote.value }
  }
}

spec fn allows(report: Report, vote: Vote) -> Bool {
  report == :silent or report is :voted(last) and (vote == last or vote.round < last.round)
}

// A voter's report for a round hides no later vote before that round, past or future.
spec fn History.is_honest(self, id: VoterId, round: Round, report: Report) -> Bool {
  (if report is :voted(last) { last.round < round and @has_voted(id, last) }) and every vote: Vote {
    if vote.round < round and @may_back(id, vote) { allows(report, vote) }
  }
}

// What each message tells its reader. Once it's true, it stays true.
spec fn History.is_true(self, message: Message) -> Bool {
  match message {
    :propose(_) | :prepare(_) => true
    :voted(id, vote) => {
      0 <= id < @quorums.voters
        and @sent.has(:propose(vote.value))
        and (vote.round == fast_round or @sent.has(:accept(vote)))
    }
    :promise(id, round, last) =>
      @is_honest(id, round, if last is some(vote) { :voted(vote) } else { :no_vote })
    :accept(vote) => vote.round != fast_round and @sent.has(:propose(vote.value)) and @is_safe(vote)
    :decided(vote) => @is_decided(vote)
  }
}

spec fn History.all_are_true(self) -> Bool {
  every message: Message {
    if @sent.has(message) { @is_true(message) }
  }
}

spec fn History.voters_remember(self) -> Bool {
  (every id, voter in @voters {
    if voter.last is some(last) { @has_voted(id, last) }
  })
    and every id: VoterId, vote: Vote {
      if @has_voted(id, vote) {
        0 <= id < @voters.size and @voters[id].last is some(last) and vote.round <= last.round
      }
    }
}

spec fn History.voters_vote_once(self) -> Bool {
  every id: VoterId, a: Vote, b: Vote {
    if @has_voted(id, a) and @has_voted(id, b) and a.round == b.round { a == b }
  }
}

spec fn History.rounds_have_one_value(self) -> Bool {
  every a: Vote, b: Vote {
    if @sent.has(:accept(a)) and @sent.has(:accept(b)) and a.round == b.round { a == b }
  }
}

pub spec fn History.is_sound(self) -> Bool {
  @voters.size == @quorums.voters
    and @all_are_true()
    and @voters_remember()
    and @voters_vote_once()
    and @rounds_have_one_value()
}

pub spec fn History.explains_learner(self, learner: Learner) -> Bool {
  learner.heard.size > fast_round
    and (if learner.decision is some(vote) { @is_decided(vote) })
    and every reports in learner.heard { @explains_votes(reports) }
}

spec fn History.explains_votes(self, reports: [Report]) -> Bool {
  reports.size == @voters.size and every id, report in reports {
    report == :silent or report is :voted(vote) and @has_voted(id, vote)
  }
}

spec fn History.are_honest(self, round: Round, reports: [Report]) -> Bool {
  reports.size == @voters.size and every id, report in reports { @is_honest(id, round, report) }
}

pub spec fn History.explains_coordinator(self, node: Coordinator) -> Bool {
  @explains_learner(node.learner)
    and (every vote: Vote {
      if @sent.has(:accept(vote)) {
        vote.round < node.round or vote.round == node.round and node.phase is not :preparing(_, _)
      }
    })
    and match node.phase {
      :watching => true
      :preparing(reports, fallback) => node.round != fast_round
        and @sent.has(:propose(fallback))
        and @are_honest(node.round, reports)
      :accepting(_, choice) => @sent.has(:accept(Vote { round: node.round, value: choice.value }))
    }
}

// Messages are never unsent, and a voter never gets an option back.
pub spec fn History.leads_to(self, later: History) -> Bool {
  later.quorums == @quorums
    and later.voters.size == @voters.size
    and (every message: Message {
      if @sent.has(message) { later.sent.has(message) }
    })
    and every id in 0..@voters.size {
      every vote: Vote {
        if later.may_back(id, vote) { @may_back(id, vote) }
      }
    }
}

// `later` has this one message more, or none.
pub spec fn History.sends(self, reply: Message?, later: History) -> Bool {
  later.quorums == @quorums and every message: Message {
    later.sent.has(message) == (@sent.has(message) or reply == message)
  }
}
