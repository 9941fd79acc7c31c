// These tests run the real main on scenarios where a way gives up, on a simulated machine.
import server/scenarios { run_command }
import ./command { rising_columns, with_tool }
import ./worlds { sample, sample_with_rates, three_offices }

// Fast gives up on five of the six. At the three highest rates, it gives up on 8, 11 and 14.
test "a way that gave up on more isn't called quicker" with scenarios {
  with_tool(() => {
    output = run_command("--brief --samples 20", input: sample + "patience 10ms").stdout
    expect output.contains(
      "  Mean of those that won both ways: fast 188.9ms, leader 192.6ms. Fewer given up: leader.\n"
    )
    verdicts = rising_columns(output, 7, 8)
    expect verdicts[5] == "fast by 1.6ms"
    expect verdicts[6..9].all(verdict => verdict == "fewer given up: leader")
  })
}

// At 0.5 per second, neither gives up. At each higher rate, only fast does.
test "a plan's rising rates go by what was given up, too" with scenarios {
  set_time_limit(120s)
  with_tool(() => {
    output = run_command("--plan --samples 100", input: sample_with_rates + "patience 10ms").stdout
    verdicts = rising_columns(output, 7, 8)
    expect verdicts[3] == "leader by 53.5ms"
    expect verdicts[4..9].all(verdict => verdict == "fewer given up: leader")
  })
}

test "fewer given up decides between equal means" with scenarios {
  input = three_offices.replace("coordinator o1", "client c1 o1\ncoordinator o2") + """
    timeout 141ms
    patience 10ms
    rate c0 1
    propose 0ms c1 p1
    propose 1000ms c0 p2
    propose 1000ms c1 p3
    """
  with_tool(() => {
    expect run_command("--brief --samples 1", input: input).stdout.contains("""
      #1 from c1     0.0ms           0   80.0ms   80.0ms
        #2 from c0  1000.0ms           0  gave up  100.0ms
        #3 from c1  1000.0ms           0  gave up   80.0ms
        Mean of those that won both ways: fast 80.0ms, leader 80.0ms. Fewer given up: leader.
      """)
  })
}

test "fast can give up fewer than a quicker leader" with scenarios {
  input = three_offices + """
    patience 500ms
    down coordinator from 1000ms
    rate c0 1
    propose 0ms c0 p1
    propose 2000ms c0 p2
    """
  with_tool(() => {
    expect run_command("--brief --samples 1", input: input).stdout.contains("""
      #1 from c0     0.0ms           0  100.0ms   40.0ms
        #2 from c0  2000.0ms           0  100.0ms  gave up
        Mean of those that won both ways: fast 100.0ms, leader 40.0ms. Fewer given up: fast.
      """)
  })
}
