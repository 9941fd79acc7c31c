import random
import ./fast_run
import ./scenario_file
import ./worlds { collision, two_coasts }

fn first_slot(lines: Str) -> Text {
  scenario = scenario_file.parse(two_coasts + lines)
  describe(scenario, 0, fast_run.run(scenario, :classic, random.new(1)).slots[0])
}

test "a collision shows the votes and the reasoning" {
  expect first_slot(collision) == """
    Slot 0: #1 wins in classic round 1
      ann proposes #1: tea
      bob proposes #2: coffee
      Votes in the fast round, where 3 must agree:
        2 for #1: e1, e2
        2 for #2: w1, w2
      At 40.0ms the coordinator opens classic round 1, as the votes have split:
        voted for #1: e1, e2
        voted for #2: w1, w2
      At 120.0ms the coordinator picks #1, going by these reports:
        voted for #1: e1, e2
        voted for #2: w1
        not heard from: w2
        #1 can have at most 3 of the 3 fast votes needed.
        #2 can have at most 2 of the 3 fast votes needed.
        For all that these reports show, #1 could have won the fast round, so it is kept.
      Votes in classic round 1, where 3 must agree:
        4 for #1: e1, e2, w1, w2

    """
}

test "a free choice is explained" {
  expect first_slot("quorums fast 4 classic 3\n" + collision)
    .contains("Nothing can have won, so any value is safe. None has more reported votes than #1.")
}

test "a choice with no votes to go by is explained" {
  scenario = scenario_file.parse(two_coasts + collision)
  expect reasoning(scenario, [:no_vote, :no_vote, :no_vote, :silent], Choice {
    value: 1,
    reason: :free,
  }) == "    Nothing can have won, so any value is safe. #2 is the one whose client asked.\n"
}

test "a coordinator that crashed follows its earlier round" {
  text = first_slot(
    "timeout 60ms\ndown coordinator from 121ms until 122ms\ndown w2 from 100ms\n"
      + "down e2 from 125ms until 135ms\n"
      + collision
  )
  expect text.starts_with("Slot 0: #1 wins in classic round 2")
  expect text.contains(
    "At 130.0ms the coordinator opens classic round 2, as a client has timed out."
  )
  expect text.contains("#1 could have won classic round 1, the latest reported, so it is kept.")
}

test "a slot with no quorum is undecided" {
  text = first_slot("loss 100%\n" + collision)
  expect text.starts_with("Slot 0: undecided\n") and text.ends_with("must agree:\n    none\n")
}
