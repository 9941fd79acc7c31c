// Tells one slot's story: what was proposed, how the voters voted and why recovery chose as it did.
import ./client { SlotId }
import ./messages { Report, Round, Value, Vote, VoterId, fast_round }
import ./outcome { RecoveryStep, SlotRecord }
import ./recovery { Choice, Preference }
import ./scenario { Scenario }
import ./slot { Slot }
import ./wording { label, time }

pub fn describe(scenario: Scenario, id: SlotId, record: SlotRecord) -> Text {
  slot = record.state
  var text = "Slot {id}: {headline(slot)}\n"
  for message in slot.sent {
    :propose(value) = message else continue
    proposal = scenario.proposals[value]
    client = scenario.clients[proposal.client].name
    mark = if proposal.is_urgent { " (urgent)" } else { "" }
    text += "  {client} proposes {label(value)}{mark}: {proposal.text}\n"
  }

  steps = record.recovery.group_by(step => step.round)
  votes = slot.votes().group_by(vote => vote.round)
  for round in fast_round..=slot.coordinator.round {
    for step in steps.get(round) else [] { text += describe_step(scenario, step) }
    text += describe_votes(scenario, slot, round, votes.get(round) else [])
  }

  text
}

fn headline(slot: Slot) -> Text {
  vote = slot.decision() else return "undecided"
  "{label(vote.value)} wins in {round_name(vote.round)}"
}

fn round_name(round: Round) -> Text {
  if round == fast_round { "the fast round" } else { "classic round {round}" }
}

fn describe_votes(scenario: Scenario, slot: Slot, round: Round, votes: [Vote]) -> Text {
  var text = "  Votes in {round_name(round)}, where {slot.quorums.needed_in(round)} must agree:\n"
  if votes.is_empty() { text += "    none\n" }
  for vote in votes {
    voters = slot.voters_for(vote)
    text += "    {voters.size} for {label(vote.value)}: {names(scenario, voters)}\n"
  }

  text
}

fn describe_step(scenario: Scenario, step: RecoveryStep) -> Text {
  opening = "  At {time(step.at)} the coordinator"
  match step.action {
    :saw_split(heard) => {
      "{opening} opens {round_name(step.round)}, as the votes have split:\n"
        + evidence(scenario, heard)
    }
    :heard_timeout => "{opening} opens {round_name(step.round)}, as a client has timed out.\n"
    :chose(reports, choice) => {
      "{opening} picks {label(choice.value)}, going by these reports:\n"
        + evidence(scenario, reports)
        + reasoning(scenario, reports, choice)
    }
  }
}

// Lists the voters by what the coordinator knows of them.
fn evidence(scenario: Scenario, reports: [Report]) -> Text {
  var groups = Map<Report, List<VoterId>>(), text = ""
  for id, report in reports { groups.get_or_insert(report, []).push(id) }
  for report in groups.keys().sorted_by(report => report == :silent) {
    text += "    {report_name(report)}: {names(scenario, groups[report])}\n"
  }

  text
}

fn report_name(report: Report) -> Text {
  match report {
    :silent => "not heard from"
    :no_vote => "didn't vote"
    :voted(vote) if vote.round == fast_round => "voted for {label(vote.value)}"
    :voted(vote) => "voted for {label(vote.value)} in {round_name(vote.round)}"
  }
}

fn reasoning(scenario: Scenario, reports: [Report], choice: Choice) -> Text {
  chosen = label(choice.value)
  match choice.reason {
    :earlier_recovery(round) => {
      "    The latest reported vote is for {chosen}, in {round_name(round)}."
        + " No other can have won, so it is kept.\n"
    }
    :could_have_won => {
      best_cases(scenario, reports)
        + "    For all that these reports show, {chosen} could have won the fast round, so it is kept.\n"
    }
    :free(preference) => {
      best_cases(scenario, reports)
        + "    Nothing can have won, so any value is safe. {why_preferred(chosen, preference)}\n"
    }
  }
}

fn why_preferred(chosen: Str, preference: Preference) -> Text {
  match preference {
    :most_votes => "None has more reported votes than {chosen}."
    :urgent => "{chosen} is urgent, so it goes first."
    :prompted => "{chosen} is the one that prompted this round."
  }
}

// A line for each value that has a reported fast vote.
fn best_cases(scenario: Scenario, reports: [Report]) -> Text {
  var text = ""
  for value in fast_values(reports) {
    most = recovery.best_case(reports, value)
    text += "    {label(value)} can have at most {most} of the {scenario.quorums.fast} fast votes needed.\n"
  }

  text
}

fn fast_values(reports: [Report]) -> List<Value> {
  var values = List<Value>()
  for report in reports {
    if report is :voted(vote) and vote.round == fast_round { values.push_unique(vote.value) }
  }

  values
}

fn names(scenario: Scenario, voters: [VoterId]) -> Text {
  voters.map(id => scenario.voters[id].name).join(", ")
}
