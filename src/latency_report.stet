// The tables that say whether skipping the leader pays.
import unicode
import ./contention { Level }
import ./latency { Verdict }
import ./outcome { Outcome }
import ./scenario { Scenario }
import ./wording { label, time }

pub fn schedule(scenario: Scenario, fast: [Outcome], leader: [Outcome]) -> Text {
  var rows: List<List<Text>> = [["Proposal", "Sent at", "Slots lost", "Fast", "Leader"]]
  for value, proposal in scenario.proposals {
    rows.push([
      "{label(value)} from {scenario.clients[proposal.client].name}",
      time(proposal.at),
      "{fast[value].slots_lost}",
      latency_of(fast[value]),
      latency_of(leader[value]),
    ])
  }

  section("Latency of the schedule, until each client knows that it has won", rows)
    + conclusion(fast, leader)
}

fn conclusion(fast: [Outcome], leader: [Outcome]) -> Text {
  both = latency.compare(fast, leader)
    else return "  No proposal won both ways, so there's no mean to compare.\n"
  scope = if both.left_out > 0 { " of those that won both ways" } else { "" }
  "  Mean{scope}: fast {time(both.fast.mean)}, leader {time(both.leader.mean)}."
    + " {sentence(both.verdict)}\n"
}

// `outcomes` has a pair for each client: without a leader, and with one.
pub fn no_contention(scenario: Scenario, outcomes: [(Outcome, Outcome)]) -> Text {
  var rows: List<List<Text>> = [["Client", "Fast", "Leader", "Quicker"]]
  for id, (fast, leader) in outcomes {
    client = scenario.clients[id]
    var row: List<Text> = [
      "{client.name} in {scenario.offices[client.office]}",
      latency_of(fast),
      latency_of(leader),
    ]
    if latency.compare([fast], [leader]) is some(both) { row.push(cell(both.verdict)) }
    rows.push(row)
  }

  section("Latency of a lone proposal, with no jitter, loss or outage", rows)
}

pub fn rising_contention(levels: [Level], samples: Int) -> Text {
  var rows: List<List<Text>> = [
    [
      "Per second", "Slots split", "Slots recovered", "Fast mean", "p95", "Leader mean", "p95",
      "Quicker",
    ],
  ]
  var notes = ""
  for level in levels {
    rows.push(level_row(level))
    left_out = level.latency?.left_out else samples
    if left_out > 0 {
      notes += "  At {rate(level)} per second, the figures leave out {left_out} that didn't win both ways.\n"
    }
  }

  proposals = samples.with_noun("proposal", "proposals")
  section("Latency as contention grows, with {proposals} at random times in each row", rows) + notes
}

fn level_row(level: Level) -> List<Text> {
  var row: List<Text> = [
    "{rate(level)}",
    share(level.split_slots, level.slots),
    share(level.recovered_slots, level.slots),
  ]
  if level.latency is some(both) {
    row += [both.fast.mean, both.fast.p95, both.leader.mean, both.leader.p95].map(time)
    row.push(cell(both.verdict))
  }

  row
}

fn share(count: Int, total: Size) -> Text { "{(100.0 * F64(count) / F64(total)).to_fixed(1)}%" }

fn rate(level: Level) -> F64 { 1_000_000.0 / F64(level.mean_gap.micros()) }

pub fn sentence(verdict: Verdict) -> Text {
  match verdict {
    :fewer_given_up(way) => "Fewer given up: {way.name}."
    :quicker(_, _) | :neither => "Quicker: {cell(verdict)}."
  }
}

// A verdict as it reads under the heading "Quicker".
fn cell(verdict: Verdict) -> Text {
  match verdict {
    :fewer_given_up(way) => "fewer given up: {way.name}"
    :quicker(way, saving) => "{way.name} by {time(saving)}"
    :neither => "neither"
  }
}

fn latency_of(outcome: Outcome) -> Text { outcome.win.map(win => time(win.latency)) else "gave up" }

// The first row holds the headings.
pub fn section(title: Str, rows: [List<Text>]) -> Text {
  var alignments = List.filled(rows[0].size, unicode.Align.right), text = "{title}:\n"
  alignments[0] = :left
  for line in unicode.format_table(rows, alignments).lines() { text += "  {line}\n" }
  text
}
