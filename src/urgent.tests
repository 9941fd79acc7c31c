// These tests run the real main on scenarios with urgent proposals, on a simulated machine.
import server/scenarios { run_command }
import ./command { with_tool }
import ./worlds { sample }

// A report's lines on who proposed, what the coordinator picked and why, and how each one fared.
fn outline(options: Str, input: Str) -> Text {
  output = run_command("--samples 1 {options}", input: input).stdout
  marks = ["Slot ", " proposes ", " picks ", " have won", "from c"]
  output.lines().filter(line => marks.any(mark => line.contains(mark))).join("\n")
}

test "an urgent proposal wins a tie, and a value may begin with the word" with scenarios {
  input = """
    voter v0 o0
    voter v1 o1
    voter v2 o2
    client c0 o0
    client c1 o1
    coordinator o0
    delay o0 o1 20ms
    delay o0 o2 50ms
    delay o1 o2 40ms
    propose 0ms c0 urgent care rota
    urgent 0ms c1 freeze deploys
    """
  with_tool(() => {
    expect outline("", input) == """
      Slot 0: #2 wins in classic round 1
        c0 proposes #1: urgent care rota
        c1 proposes #2 (urgent): freeze deploys
        At 60.0ms the coordinator picks #2, going by these reports:
          Nothing can have won, so any value is safe. #2 is urgent, so it goes first.
      Slot 1: #1 wins in the fast round
        c0 proposes #1: urgent care rota
        #1 from c0    0.0ms           1  200.0ms  40.0ms
        #2 from c1    0.0ms           0   80.0ms  40.0ms
      """
  })
}

test "in coordinated recovery, an urgent proposal beats those with more votes" with scenarios {
  input = """
    voter v0 o0
    voter v1 o0
    voter v2 o1
    voter v3 o2
    voter v4 o3
    client c0 o0
    client c1 o1
    client c2 o2
    coordinator o0
    delay o0 o1 60ms
    delay o0 o2 45ms
    delay o0 o3 45ms
    delay o1 o2 60ms
    delay o1 o3 30ms
    delay o2 o3 40ms
    propose 0ms c0 p1
    propose 0ms c1 p2
    urgent 0ms c2 p3
    """
  with_tool(() => {
    expect outline("--recovery coordinated", input) == """
      Slot 0: #3 wins in classic round 1
        c0 proposes #1: p1
        c1 proposes #2: p2
        c2 proposes #3 (urgent): p3
        At 60.0ms the coordinator picks #3, going by these reports:
          Nothing can have won, so any value is safe. #3 is urgent, so it goes first.
      Slot 1: #1 wins in classic round 1
        c1 proposes #2: p2
        c0 proposes #1: p1
        At 195.0ms the coordinator picks #1, going by these reports:
          Nothing can have won, so any value is safe. None has more reported votes than #1.
      Slot 2: #2 wins in the fast round
        c1 proposes #2: p2
        #1 from c0    0.0ms           1  285.0ms   90.0ms
        #2 from c1    0.0ms           2  375.0ms  120.0ms
        #3 from c2    0.0ms           0  105.0ms   90.0ms
      """
  })
}

test "the urgent proposal with the most votes goes first, and the other is still urgent after"
    with scenarios {
  input = """
    voter v0 o0
    voter v1 o0
    voter v2 o0
    voter v3 o1
    voter v4 o2
    voter v5 o2
    client c0 o0
    client c1 o1
    client c2 o2
    coordinator o0
    delay o0 o1 50ms
    delay o0 o2 50ms
    delay o1 o2 35ms
    quorums fast 4 classic 6
    propose 0ms c0 p1
    urgent 0ms c1 p2
    urgent 0ms c2 p3
    """
  with_tool(() => {
    expect outline("", input) == """
      Slot 0: #3 wins in classic round 1
        c0 proposes #1: p1
        c1 proposes #2 (urgent): p2
        c2 proposes #3 (urgent): p3
        At 150.0ms the coordinator picks #3, going by these reports:
          Nothing can have won, so any value is safe. #3 is urgent, so it goes first.
      Slot 1: #2 wins in classic round 1
        c1 proposes #2 (urgent): p2
        c0 proposes #1: p1
        At 420.0ms the coordinator picks #2, going by these reports:
          Nothing can have won, so any value is safe. #2 is urgent, so it goes first.
      Slot 2: #1 wins in the fast round
        c0 proposes #1: p1
        #1 from c0    0.0ms           2  620.0ms  100.0ms
        #2 from c1    0.0ms           1  505.0ms  100.0ms
        #3 from c2    0.0ms           0  235.0ms  100.0ms
      """
  })
}

test "a tie among urgent proposals goes to the first voter's, and voters favor none"
    with scenarios {
  input = """
    voter v0 o0
    voter v1 o2
    voter v2 o1
    client c0 o0
    client c1 o1
    client c2 o2
    coordinator o1
    delay o0 o1 60ms
    delay o0 o2 45ms
    delay o1 o2 30ms
    quorums fast 2 classic 3
    propose 0ms c0 p1
    urgent 0ms c1 p2
    urgent 0ms c2 p3
    """
  with_tool(() => {
    expect outline("", input) == """
      Slot 0: #3 wins in classic round 1
        c0 proposes #1: p1
        c1 proposes #2 (urgent): p2
        c2 proposes #3 (urgent): p3
        At 180.0ms the coordinator picks #3, going by these reports:
          Nothing can have won, so any value is safe. #3 is urgent, so it goes first.
      Slot 1: #1 wins in the fast round
        c0 proposes #1: p1
        c1 proposes #2 (urgent): p2
      Slot 2: #2 wins in the fast round
        c1 proposes #2 (urgent): p2
        #1 from c0    0.0ms           1  345.0ms  120.0ms
        #2 from c1    0.0ms           2  390.0ms   60.0ms
        #3 from c2    0.0ms           0  285.0ms   60.0ms
      """
  })
}

test "urgency isn't mentioned if it has no reported vote, or would have been picked anyway"
    with scenarios {
  input = """
    voter v0 o1
    voter v1 o0
    voter v2 o2
    client c0 o0
    client c1 o1
    client c2 o2
    coordinator o0
    delay o0 o1 45ms
    delay o0 o2 55ms
    delay o1 o2 30ms
    propose 0ms c0 p1
    propose 0ms c1 p2
    urgent 0ms c2 p3
    """
  with_tool(() => {
    expect outline("", input) == """
      Slot 0: #2 wins in classic round 1
        c0 proposes #1: p1
        c1 proposes #2: p2
        c2 proposes #3 (urgent): p3
        At 135.0ms the coordinator picks #2, going by these reports:
          Nothing can have won, so any value is safe. None has more reported votes than #2.
      Slot 1: #3 wins in classic round 1
        c2 proposes #3 (urgent): p3
        c0 proposes #1: p1
        At 335.0ms the coordinator picks #3, going by these reports:
          Nothing can have won, so any value is safe. None has more reported votes than #3.
      Slot 2: #1 wins in the fast round
        c0 proposes #1: p1
        #1 from c0    0.0ms           2  535.0ms   90.0ms
        #2 from c1    0.0ms           0  180.0ms   90.0ms
        #3 from c2    0.0ms           1  390.0ms  110.0ms
      """
  })
}

test "an urgent proposal goes first after a timeout" with scenarios {
  input = """
    voter v0 o0
    voter v1 o1
    voter v2 o2
    client c0 o0
    client c1 o1
    coordinator o0
    delay o0 o1 20ms
    delay o0 o2 50ms
    delay o1 o2 40ms
    down coordinator from 0ms until 95ms
    propose 0ms c0 p1
    urgent 0ms c1 p2
    """
  with_tool(() => {
    expect outline("--recovery coordinated", input) == """
      Slot 0: #2 wins in classic round 1
        c0 proposes #1: p1
        c1 proposes #2 (urgent): p2
        At 141.0ms the coordinator picks #2, going by these reports:
          Nothing can have won, so any value is safe. #2 is urgent, so it goes first.
      Slot 1: #1 wins in the fast round
        c0 proposes #1: p1
        #1 from c0    0.0ms           1  281.0ms  141.0ms
        #2 from c1    0.0ms           0  161.0ms  141.0ms
      """
  })
}

test "a plan plays the schedule's urgent proposals as urgent" with scenarios {
  input = """
    voter v0 o0
    voter v1 o1
    voter v2 o1
    client c0 o0
    client c1 o1
    coordinator o0
    delay o0 o1 60ms
    propose 0ms c0 p1
    urgent 5ms c1 p2
    """
  with_tool(() => {
    expect run_command("--plan", input: input).stdout == """
      Setups for 2 proposals, best first:
        Setup                                              Gave up     Mean      p95
        leader in o1                                             0   60.0ms  120.0ms
        leader in o0                                             0  120.0ms  120.0ms
        fast in o1, quorums 3 and 2, classic recovery            0  147.5ms  240.0ms
        fast in o1, quorums 3 and 2, coordinated recovery        0  147.5ms  240.0ms
        fast in o0, quorums 3 and 2, coordinated recovery        0  212.5ms  305.0ms
        fast in o0, quorums 3 and 2, classic recovery            0  332.5ms  425.0ms
        Quicker: leader by 87.5ms.

      """
  })
}

// With classic recovery, the promises leave room for vera's to have won slot 3.
test "in the sample, mira's second proposal goes first where that's safe" with scenarios {
  (options, row) = each(
    ("--recovery coordinated", "#6 from mira  3010.0ms           0  197.1ms  194.7ms"),
    ("--recovery classic", "#6 from mira  3010.0ms           2  583.3ms  194.7ms"),
  )
  input = sample.replace("propose 3010ms", "urgent 3010ms")
  with_tool(() => {
    expect run_command("--samples 1 {options}", input: input).stdout.contains(row)
  })
}

// All that comes from a scenario's random schedules: the end of a report, or a whole plan.
fn random_part(options: Str, input: Str) -> Text {
  output = run_command("--samples 20 {options}", input: input).stdout
  output.cut_text("Latency of a lone proposal").1 else output
}

test "random schedules have no urgent proposals, in a report or in a plan" with scenarios {
  options = each("", "--plan")
  plain = sample + "rate taro 5\nrate dara 5\nrate mira 5"
  urgent = plain.replace("propose 1005ms", "urgent 1005ms").replace("propose 3", "urgent 3")
  with_tool(() => {
    expected = random_part(options, plain)
    expect expected.contains("Latency as contention grows")
    expect random_part(options, urgent) == expected
  })
}
