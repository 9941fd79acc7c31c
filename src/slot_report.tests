import random
import ./coordinator { RecoveryMode }
import ./fast_run
import ./messages { Message, Vote }
import ./recovery { Reason }
import ./scenario_file
import ./worlds { collision, two_coasts }

fn first_slot(lines: Str) -> Text {
  scenario = scenario_file.parse(two_coasts + lines)
  describe(scenario, 0, fast_run.run(scenario, :classic, random.new(1)).slots[0])
}

test "a collision shows the votes and the reasoning" {
  expect first_slot(collision) == """
    Slot 0: #1 wins in classic round 1
      ann proposes #1: tea
      bob proposes #2: coffee
      Votes in the fast round, where 3 must agree:
        2 for #1: e1, e2
        2 for #2: w1, w2
      At 40.0ms the coordinator opens classic round 1, as the votes have split:
        voted for #1: e1, e2
        voted for #2: w1, w2
      At 120.0ms the coordinator picks #1, going by these reports:
        voted for #1: e1, e2
        voted for #2: w1
        not heard from: w2
        #1 can have at most 3 of the 3 fast votes needed.
        #2 can have at most 2 of the 3 fast votes needed.
        For all that these reports show, #1 could have won the fast round, so it is kept.
      Votes in classic round 1, where 3 must agree:
        4 for #1: e1, e2, w1, w2

    """
}

test "a free choice is explained" {
  expect first_slot("quorums fast 4 classic 3\n" + collision)
    .contains("Nothing can have won, so any value is safe. None has more reported votes than #1.")
}

test "a choice that urgency changed is explained" {
  expect first_slot("quorums fast 4 classic 3\npropose 0ms ann tea\nurgent 0ms bob coffee")
    .contains("    Nothing can have won, so any value is safe. #2 is urgent, so it goes first.\n")
}

test "a possible winner is kept against an urgent proposal, with the usual reasoning" {
  expect first_slot("propose 0ms ann tea\nurgent 0ms bob coffee").replace(" (urgent)", "")
    == first_slot(collision)
}

test "a choice with no votes to go by is explained" {
  scenario = scenario_file.parse(two_coasts + collision)
  expect reasoning(scenario, [:no_vote, :no_vote, :no_vote, :silent], Choice {
    value: 1,
    reason: :free(:prompted),
  }) == "    Nothing can have won, so any value is safe. #2 is the one that prompted this round.\n"
}

test "a coordinator that crashed follows its earlier round" {
  text = first_slot(
    "timeout 60ms\ndown coordinator from 121ms until 122ms\ndown w2 from 100ms\n"
      + "down e2 from 125ms until 135ms\n"
      + collision
  )
  expect text.starts_with("Slot 0: #1 wins in classic round 2")
  expect text.contains(
    "At 130.0ms the coordinator opens classic round 2, as a client has timed out."
  )
  expect text.contains(
    "The latest reported vote is for #1, in classic round 1. No other can have won, so it is kept."
  )
}

test "a slot with no quorum is undecided" {
  text = first_slot("loss 100%\n" + collision)
  expect text.starts_with("Slot 0: undecided\n") and text.ends_with("must agree:\n    none\n")
}

test "each round is held to its own quorum" {
  text = first_slot("quorums fast 4 classic 3\n" + collision)
  expect text.contains("Votes in the fast round, where 4 must agree")
  expect text.contains("#1 can have at most 3 of the 4 fast votes needed")
  expect text.contains("Votes in classic round 1, where 3 must agree")
}

test "a proposal is shown with its own client" {
  expect first_slot("propose 0ms bob coffee").contains("bob proposes #1: coffee")
}

test "an urgent proposal is marked where it's proposed" {
  expect first_slot("propose 0ms ann tea\nurgent 0ms bob coffee")
    .contains("  ann proposes #1: tea\n  bob proposes #2 (urgent): coffee\n")
}

test "the evidence tells each kind of report apart" {
  reports: List<Report> = [
    :silent,
    :voted(Vote { round: 2, value: 0 }),
    :no_vote,
    :voted(Vote { round: 0, value: 0 }),
  ]
  expect evidence(scenario_file.parse(two_coasts), reports).lines() == [
    "    voted for #1 in classic round 2: e2",
    "    didn't vote: w1",
    "    voted for #1: w2",
    "    not heard from: e1",
  ]
}

// Reads a storm's votes back from its report. The voters there are called v0, v1 and so on.
fn votes_in(text: Str) -> List<Message> {
  var votes = List<Message>(), round: Round = 0
  for line in text.lines() {
    words = line.words().list()
    match words {
      ["Votes", "in", "classic", "round", number, ..] => round = number_in(number)
      [count, "for", proposal, ..] if count.to_int() is some(size) => {
        expect words[3..].size == size
        vote = Vote { round, value: number_in(proposal) - 1 }
        for name in words[3..] { votes.push(:voted(number_in(name), vote)) }
      }
      else => {}
    }
  }

  votes
}

fn number_in(word: Str) -> Int {
  word.trim_chars(ascii_set("v#:,")).to_int() else panic("the word holds a number")
}

test "a slot's report has its winner, and each vote once" (seed: u32, mode: RecoveryMode) {
  for scenario in [worlds.stormy(seed), worlds.hopeless(seed)] {
    for id, record in fast_run.run(scenario, mode, random.new(seed)).slots {
      text = describe(scenario, id, record)
      shown = votes_in(text)
      cast = record.state.sent.keys().filter(message => message is :voted(_, _))
      expect shown.size == cast.size and Set.of(shown) == Set.of(cast)

      ending = match worlds.winning_votes(record.state).min_by(vote => vote.round) {
        none => "undecided"
        some(vote) if vote.round == 0 => "#{vote.value + 1} wins in the fast round"
        some(vote) => "#{vote.value + 1} wins in classic round {vote.round}"
      }

      expect text.starts_with("Slot {id}: {ending}\n")
    }
  }
}

// Only e1 votes in round 1. With the silent w2, that's at most two of the three votes needed.
test "an earlier round that can't have won isn't said to" {
  text = first_slot(
    collision + """
      timeout 60ms
      down coordinator from 121ms until 122ms
      down e2 from 125ms until 135ms
      down w1 from 155ms until 165ms
      down w2 from 100ms
      """
  )
  expect text.contains("voted for #1 in classic round 1: e1\n")
  expect not text.contains("could have won classic round 1")
}

// The coordinator sees the split at 10ms, and gets to the hub's voters before the proposals do.
test "no client is said to have asked if none timed out" {
  scenario = scenario_file.parse(
    """
      voter a1 a
      voter b1 b
      voter h1 hub
      voter h2 hub
      voter h3 hub
      client ann a
      client bob b
      coordinator c
      quorums fast 5 classic 3
      delay a b 50ms
      delay a c 10ms
      delay b c 10ms
      delay a hub 50ms
      delay b hub 50ms
      delay c hub 5ms

      """
      + collision
  )
  text = describe(scenario, 0, fast_run.run(scenario, :classic, random.new(1)).slots[0])
  expect text.contains("didn't vote: h1, h2, h3") and not text.contains("timed out")
  expect not text.contains("client asked")
  expect text.contains("#2 is the one that prompted this round.")
}

// One of the coordinator's steps, read back from a storm's report.
data Told { heading: Text, reports: List<Report>, sentences: List<Text> = [] }

fn steps_in(text: Str, voters: Size) -> List<Told> {
  text.split_text("\n  At ").list()[1..].map(rest => {
    lines = rest.cut_text("\n  Votes in").0.lines()
    var step = Told { heading: lines[0], reports: List.filled(voters, Report.silent) }
    for line in lines[1..] {
      match line.trim().cut(':') {
        (kind, some(group)) => for name in group.words() {
          step.reports[number_in(name)] = report_in(kind)
        }
        (sentence, none) => step.sentences.push(sentence)
      }
    }

    step
  })
}

fn report_in(text: Str) -> Report {
  match text.words().list() {
    ["not", "heard", "from"] => :silent
    ["didn't", "vote"] => :no_vote
    ["voted", "for", proposal] => :voted(Vote { round: 0, value: number_in(proposal) - 1 })
    ["voted", "for", proposal, "in", "classic", "round", round] =>
      :voted(Vote { round: number_in(round), value: number_in(proposal) - 1 })
    else => panic("the words are a voter's report")
  }
}

fn Told.votes(self) -> List<Vote> {
  @reports.filter_map(report => if report is :voted(vote) { some(vote) } else { none })
}

fn Told.backers(self, vote: Vote) -> Int { @votes().count(other => other == vote) }

fn Told.at_most(self, vote: Vote) -> Int {
  @backers(vote) + @reports.count(report => report == :silent)
}

// The first of these votes to have the most backers.
fn Told.favorite(self, votes: [Vote]) -> Value? {
  votes.first_where(vote => votes.all(other => @backers(other) <= @backers(vote)))?.value
}

// All that may truthfully be said of a pick, given the reports that are printed above it.
fn true_sentences(scenario: Scenario, opening: Told, pick: Told, value: Value) -> List<Text> {
  fast = scenario.quorums.fast
  (name, own, votes) = ("#{value + 1}", Vote { round: 0, value }, pick.votes())
  latest = Vote { round: votes.map(vote => vote.round).max() else 0, value }
  is_free = latest.round == 0 and (votes + [own]).all(vote => pick.at_most(vote) < fast)
  free = "Nothing can have won, so any value is safe."
  urgent = pick.favorite(votes.filter(vote => scenario.proposals[vote.value].is_urgent))
  usual = pick.favorite(votes)

  var facts: List<(Bool, Text)> = [
    (
      latest.round == 0 and pick.at_most(own) >= fast,
      "For all that these reports show, {name} could have won the fast round, so it is kept.",
    ),
    (
      latest.round > 0 and votes.has(latest),
      "The latest reported vote is for {name}, in classic round {latest.round}."
        + " No other can have won, so it is kept.",
    ),
    (is_free and urgent == value and usual != value, "{free} {name} is urgent, so it goes first."),
    (
      is_free and usual == value and (urgent else value) == value,
      "{free} None has more reported votes than {name}.",
    ),
    (
      is_free
        and votes.is_empty()
        and (opening.heading.contains("timed out") or opening.votes().has(own)),
      "{free} {name} is the one that prompted this round.",
    ),
  ]
  for vote in votes {
    most = pick.at_most(vote)
    facts.push(
      (
        vote.round == 0,
        "#{vote.value + 1} can have at most {most} of the {fast} fast votes needed.",
      )
    )
  }

  facts.filter(fact => fact.0).map(fact => fact.1)
}

fn expect_true_story(scenario: Scenario, slot: Slot, steps: [Told]) {
  var round: Round = 0, picks = List<Message>()
  for at, step in steps {
    for voter, report in step.reports {
      if report is :voted(vote) { expect slot.sent.has(:voted(voter, vote)) }
      if report is :no_vote { expect slot.sent.has(:promise(voter, round, none)) }
    }

    if step.heading.words().list() is [_, "the", "coordinator", "picks", proposal, ..] {
      value = number_in(proposal) - 1
      picks.push(:accept(Vote { round, value }))
      expect step.reports.count(report => report != :silent) >= scenario.quorums.classic
      expect not step.sentences.is_empty()
      truths = true_sentences(scenario, steps[at - 1], step, value)
      for sentence in step.sentences { expect truths.has(sentence) }
    } else {
      round += 1
      expect step.heading.contains("opens classic round {round},")
      if step.heading.contains("split") {
        expect step.votes().map(vote => step.at_most(vote)).max() is some(most)
          and most < scenario.quorums.fast
      }
    }
  }

  expect round == slot.coordinator.round
  expect picks == slot.sent.keys().filter(message => message is :accept(_))
}

test "every recovery is reported, and all that's said of it is true" (
  seed: u32,
  mode: RecoveryMode,
) {
  for scenario in [worlds.stormy(seed), worlds.hopeless(seed), worlds.flickering(seed)] {
    for id, record in fast_run.run(scenario, mode, random.new(seed)).slots {
      steps = steps_in(describe(scenario, id, record), scenario.voters.size)
      expect_true_story(scenario, record.state, steps)
    }
  }
}

// The test above would show nothing of urgency if it never mattered in a storm. Giving way to
// an earlier round is too rare there, so slot.tests stages it.
test "in storms, urgent proposals go first, and give way to possible winners" {
  var reasons = List<Reason>()
  for seed in 0..300 {
    scenario = worlds.flickering(u32(seed))
    for record in fast_run.run(scenario, :coordinated, random.new(seed)).slots {
      for step in record.recovery {
        :chose(reports, choice) = step.action else continue
        has_urgent = fast_values(reports).any(value => scenario.proposals[value].is_urgent)
        gave_way = has_urgent and not scenario.proposals[choice.value].is_urgent
        if gave_way or choice.reason is :free(:urgent) { reasons.push(choice.reason) }
      }
    }
  }

  expect reasons.has(:free(:urgent)) and reasons.has(:could_have_won)
  expect not reasons.has(:free(:most_votes)) and not reasons.has(:free(:prompted))
}
