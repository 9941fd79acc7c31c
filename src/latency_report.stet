// The tables that say whether skipping the leader pays.
import unicode
import ./latency
import ./outcome { Outcome }
import ./scenario { Scenario }
import ./wording { label, time }

pub fn schedule(scenario: Scenario, fast: [Outcome], leader: [Outcome]) -> Text {
  var rows: List<List<Text>> = [["Proposal", "Sent at", "Slots lost", "Fast", "Leader"]]
  for value, proposal in scenario.proposals {
    rows.push([
      "{label(value)} from {scenario.clients[proposal.client].name}",
      time(proposal.at),
      "{fast[value].slots_lost}",
      latency_of(fast[value]),
      latency_of(leader[value]),
    ])
  }

  section("Latency of the schedule, until each client knows that it has won", rows)
    + conclusion(fast, leader)
}

fn conclusion(fast: [Outcome], leader: [Outcome]) -> Text {
  both = latency.compare(fast, leader)
    else return "  No proposal won both ways, so there's no mean to compare.\n"
  scope = if both.left_out > 0 { " of those that won both ways" } else { "" }
  "  Mean{scope}: fast {time(both.fast.mean)}, leader {time(both.leader.mean)}."
    + " Quicker: {quicker(both.fast.mean, both.leader.mean)}.\n"
}

fn quicker(fast: Duration, leader: Duration) -> Text {
  if time(fast) == time(leader) { return "neither" }
  if fast < leader { "fast by {time(leader - fast)}" } else { "leader by {time(fast - leader)}" }
}

fn latency_of(outcome: Outcome) -> Text { outcome.win.map(win => time(win.latency)) else "gave up" }

// The first row holds the headings.
fn section(title: Str, rows: [List<Text>]) -> Text {
  var alignments = List.filled(rows[0].size, unicode.Align.right), text = "{title}:\n"
  alignments[0] = :left
  for line in unicode.format_table(rows, alignments).lines() { text += "  {line}\n" }
  text
}
