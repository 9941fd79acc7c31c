// Lays out a plan.
import ./latency_report { rising_contention, section, sentence }
import ./plan { Plan, Refusal, Trial }
import ./scenario { Scenario }
import ./wording { time }

pub fn write(scenario: Scenario, planned: Plan) -> Text {
  var rows: List<List<Text>> = [["Setup", "Gave up", "Mean", "p95"]]
  for trial in planned.trials { rows.push(row(scenario, trial)) }

  var traffic = planned.proposals.with_noun("proposal", "proposals")
  if scenario.total_rate() is some(rate) {
    traffic += " at {rate.text().without_trailing_zeros()} per second"
  }

  var text = section("Setups for {traffic}, best first", rows)
  for office in planned.left_out {
    text += "  Left out: {scenario.offices[office]}, where the timeout is too short.\n"
  }

  if planned.later_outages > 0 {
    text += "  Outages that begin after the last proposal is sent: {planned.later_outages}.\n"
  }

  text += "  {planned.verdict.map(sentence) else "No proposal won."}\n"
  if planned.growth is some(levels) { text += "\n" + rising_contention(levels, planned.proposals) }
  text
}

pub fn explain(refusal: Refusal) -> Text {
  match refusal {
    :no_traffic => "a plan needs traffic: add a rate or a proposal"
    :cannot_survive(most) => {
      "no setup can survive more than {most.with_noun("voter", "voters")} being down"
    }
  }
}

fn row(scenario: Scenario, trial: Trial) -> List<Text> {
  office = scenario.offices[trial.setup.office]
  name: Text = match trial.setup.protocol {
    :leader => "leader in {office}"
    :fast(quorums, mode) => {
      "fast in {office}, quorums {quorums.fast} and {quorums.classic}, {mode.name} recovery"
    }
  }

  var cells: List<Text> = [name, "{trial.score.gave_up}"]
  if trial.score.latency is some(won) { cells += [time(won.mean), time(won.p95)] }
  cells
}
