// These tests run the real main with --plan, on a simulated machine.
import server/scenarios { run_command }
import ./command { rising_columns, with_tool }
import ./worlds { collision, sample, sample_with_rates, three_cities, three_offices, two_coasts }

test "a plan isn't narrowed by the scenario's quorums or the report's options" with scenarios {
  input = sample + "quorums fast 5 classic 5"
  with_tool(() => {
    expect run_command("--plan --seed 7 --recovery coordinated --brief", input: input).stdout == """
      Setups for 6 proposals, best first:
        Setup                                                    Gave up     Mean      p95
        leader in virginia                                             0  148.0ms  195.2ms
        leader in dublin                                               0  165.0ms  214.6ms
        leader in oregon                                               0  165.9ms  229.3ms
        leader in mumbai                                               0  183.6ms  227.2ms
        leader in tokyo                                                0  187.3ms  228.3ms
        fast in dublin, quorums 4 and 3, coordinated recovery          0  284.8ms  464.0ms
        fast in oregon, quorums 4 and 3, coordinated recovery          0  287.5ms  516.7ms
        fast in virginia, quorums 4 and 3, coordinated recovery        0  288.8ms  522.6ms
        fast in tokyo, quorums 4 and 3, coordinated recovery           0  303.0ms  496.1ms
        fast in dublin, quorums 5 and 3, coordinated recovery          0  328.7ms  608.0ms
        fast in virginia, quorums 5 and 3, coordinated recovery        0  328.7ms  620.8ms
        fast in mumbai, quorums 4 and 3, coordinated recovery          0  336.1ms  543.6ms
        fast in virginia, quorums 4 and 3, classic recovery            0  348.1ms  588.6ms
        fast in oregon, quorums 5 and 3, coordinated recovery          0  361.7ms  703.6ms
        fast in tokyo, quorums 5 and 3, coordinated recovery           0  362.2ms  688.0ms
        fast in oregon, quorums 4 and 3, classic recovery              0  376.4ms  635.1ms
        fast in virginia, quorums 5 and 3, classic recovery            0  380.8ms  703.3ms
        fast in dublin, quorums 4 and 3, classic recovery              0  387.0ms  584.4ms
        fast in tokyo, quorums 4 and 3, classic recovery               0  407.9ms  628.7ms
        fast in oregon, quorums 5 and 3, classic recovery              0  429.1ms  804.5ms
        fast in mumbai, quorums 4 and 3, classic recovery              0  441.3ms  675.7ms
        fast in mumbai, quorums 5 and 3, coordinated recovery          0  469.3ms  921.6ms
        fast in dublin, quorums 5 and 3, classic recovery              0  473.1ms  851.9ms
        fast in tokyo, quorums 5 and 3, classic recovery               0  511.4ms  943.4ms
        fast in mumbai, quorums 5 and 3, classic recovery              0  513.5ms  929.5ms
        Quicker: leader by 136.8ms.

      """
  })
}

test "what was given up counts first, and an office can be left out" with scenarios {
  input = three_cities + """
    coordinator paris
    delay paris outpost 6000ms
    delay boston outpost 6000ms
    delay delhi outpost 6000ms
    timeout 110ms
    patience 1000ms
    down v2 from 900ms until 4000ms
    down coordinator from 4500ms
    propose 0ms ann p1
    propose 1000ms ann p2
    propose 1005ms bob p3
    propose 5000ms bob p4
    """
  with_tool(() => {
    expect run_command("--plan --survive 0", input: input).stdout == """
      Setups for 4 proposals, best first:
        Setup                                                  Gave up     Mean      p95
        fast in boston, quorums 3 and 2, coordinated recovery        0  156.3ms  305.0ms
        fast in paris, quorums 3 and 2, coordinated recovery         0  158.8ms  270.0ms
        fast in delhi, quorums 3 and 2, coordinated recovery         0  213.8ms  430.0ms
        fast in boston, quorums 3 and 2, classic recovery            0  216.3ms  465.0ms
        fast in paris, quorums 3 and 2, classic recovery             0  218.8ms  430.0ms
        fast in delhi, quorums 3 and 2, classic recovery             0  318.8ms  710.0ms
        leader in paris                                              1   80.0ms   80.0ms
        leader in boston                                             1   80.0ms   80.0ms
        leader in delhi                                              1  140.0ms  160.0ms
        fast in paris, quorums 2 and 3, classic recovery             2   80.0ms   80.0ms
        fast in paris, quorums 2 and 3, coordinated recovery         2   80.0ms   80.0ms
        fast in boston, quorums 2 and 3, classic recovery            2   80.0ms   80.0ms
        fast in boston, quorums 2 and 3, coordinated recovery        2   80.0ms   80.0ms
        fast in delhi, quorums 2 and 3, classic recovery             2   80.0ms   80.0ms
        fast in delhi, quorums 2 and 3, coordinated recovery         2   80.0ms   80.0ms
        Left out: outpost, where the timeout is too short.
        Fewer given up: fast.

      """
  })
}

test "a setup that won nothing has no times, and offices are left out in the order named"
    with scenarios {
  input = """
    delay venus mars 1s
    voter v home
    client c home
    coordinator home
    delay home mars 1s
    delay home venus 1s
    timeout 1ms
    loss 100%
    propose 0ms c x
    """
  with_tool(() => {
    expect run_command("--plan", input: input).stdout == """
      Setups for 1 proposal, best first:
        Setup                                                Gave up  Mean  p95
        leader in home                                             1
        fast in home, quorums 1 and 1, classic recovery            1
        fast in home, quorums 1 and 1, coordinated recovery        1
        Left out: venus, where the timeout is too short.
        Left out: mars, where the timeout is too short.
        No proposal won.

      """
  })
}

test "by default, a plan survives as many voters down as a majority does" with scenarios {
  with_tool(() => {
    usual = run_command("--plan", input: sample)
    expect run_command("--plan --survive 2", input: sample) == usual
    expect not usual.stdout.contains("quorums 3 and 5")
    expect run_command("--plan --survive 0", input: sample).stdout.count("quorums 3 and 5") == 10
  })
}

test "a plan that can't be made is refused" with scenarios {
  (options, lines, exit_code, message) = each(
    ("--plan", "", 1, "a plan needs traffic: add a rate or a proposal"),
    ("--plan --survive 2", "rate ann 1", 1, "no setup can survive more than 1 voter being down"),
    ("--plan --survive 9223372036854775807", collision, 1, "more than 1 voter"),
    ("--plan", "rate ann 100000\nrate bob 0.0005", 1, "line 11"),
    ("--plan", "quorums fast 2 classic 2\nrate ann 1", 1, "are refused for 3 voters"),
    ("--plan", "timeout 1.399ms\nrate ann 1", 1, "the timeout is too short"),
    ("--plan --survive -1", collision, 2, "--survive: can't be negative"),
    ("--survive 0", collision, 2, "--survive needs --plan"),
  )
  with_tool(() => {
    result = run_command(options, input: "{three_cities}coordinator delhi\n{lines}")
    expect result.exit_code == exit_code and result.stdout == "" and result.stderr.contains(message)
  })
}

test "rates take the place of the schedule, and an office with no node is tried" with scenarios {
  input = three_cities + """
    coordinator delhi
    delay paris azores 25ms
    delay boston azores 20ms
    delay delhi azores 45ms
    rate bob 2.5
    propose 0ms ann p1
    """
  expected = """
    Setups for 50 proposals at 2.5 per second, best first:
      Setup                                                  Gave up     Mean      p95
      leader in paris                                              0   80.0ms   80.0ms
      leader in boston                                             0   80.0ms   80.0ms
      leader in azores                                             0   85.0ms   85.0ms
      fast in azores, quorums 3 and 2, classic recovery            0  135.0ms  135.0ms
      fast in azores, quorums 3 and 2, coordinated recovery        0  135.0ms  135.0ms
      leader in delhi                                              0  140.0ms  140.0ms
      fast in paris, quorums 3 and 2, classic recovery             0  140.0ms  140.0ms
      fast in paris, quorums 3 and 2, coordinated recovery         0  140.0ms  140.0ms
      fast in boston, quorums 3 and 2, classic recovery            0  140.0ms  140.0ms
      fast in boston, quorums 3 and 2, coordinated recovery        0  140.0ms  140.0ms
      fast in delhi, quorums 3 and 2, classic recovery             0  140.0ms  140.0ms
      fast in delhi, quorums 3 and 2, coordinated recovery         0  140.0ms  140.0ms
      Quicker: leader by 55.0ms.

    Latency as contention grows, with 50 proposals at random times in each row:
      Per second  Slots split  Slots recovered  Fast mean      p95  Leader mean     p95           Quicker
      0.1                0.0%             0.0%    135.0ms  135.0ms       80.0ms  80.0ms  leader by 55.0ms
      0.2                0.0%             0.0%    135.0ms  135.0ms       80.0ms  80.0ms  leader by 55.0ms
      0.5                0.0%             0.0%    135.0ms  135.0ms       80.0ms  80.0ms  leader by 55.0ms
      1                  0.0%             0.0%    135.0ms  135.0ms       80.0ms  80.0ms  leader by 55.0ms
      2                  0.0%             0.0%    135.0ms  135.0ms       80.0ms  80.0ms  leader by 55.0ms
      5                  0.0%             0.0%    135.0ms  135.0ms       80.0ms  80.0ms  leader by 55.0ms
      10                 0.0%             0.0%    135.0ms  135.0ms       80.0ms  80.0ms  leader by 55.0ms
      20                 0.0%             0.0%    135.0ms  135.0ms       80.0ms  80.0ms  leader by 55.0ms

    """
  with_tool(() => {
    expect run_command("--plan --samples 50", input: input).stdout == expected
  })
}

test "a seed picks a plan's traffic, its jitter and its losses" with scenarios {
  input = """
    voter v0 o0
    voter v1 o1
    voter v2 o2
    client c0 o0
    client c1 o1
    client c2 o2
    coordinator o2
    delay o0 o1 20ms
    delay o0 o2 50ms
    delay o1 o2 40ms
    jitter 4ms
    loss 5%
    rate c0 2.5
    rate c2 0.75
    """
  expected = """
    Setups for 40 proposals at 3.25 per second, best first:
      Setup                                              Gave up     Mean      p95
      leader in o0                                             0   66.7ms  108.8ms
      leader in o1                                             0   74.7ms  150.8ms
      leader in o2                                             0  110.7ms  188.4ms
      fast in o2, quorums 3 and 2, coordinated recovery        0  116.3ms  216.7ms
      fast in o1, quorums 3 and 2, coordinated recovery        0  118.1ms  201.9ms
      fast in o1, quorums 3 and 2, classic recovery            0  119.2ms  213.3ms
      fast in o0, quorums 3 and 2, coordinated recovery        0  121.2ms  209.5ms
      fast in o0, quorums 3 and 2, classic recovery            0  128.5ms  213.3ms
      fast in o2, quorums 3 and 2, classic recovery            0  129.8ms  226.2ms
      Quicker: leader by 49.6ms.

    Latency as contention grows, with 40 proposals at random times in each row:
      Per second  Slots split  Slots recovered  Fast mean      p95  Leader mean      p95           Quicker
      0.1                0.0%            10.0%    113.8ms  198.4ms       71.0ms  155.7ms  leader by 42.8ms
      0.2                0.0%            10.0%    113.8ms  198.4ms       68.2ms  115.6ms  leader by 45.6ms
      0.5                0.0%            10.0%    113.8ms  198.4ms       68.2ms  115.6ms  leader by 45.6ms
      1                  0.0%            15.0%    117.3ms  213.7ms       75.5ms  162.2ms  leader by 41.8ms
      2                  2.5%            12.5%    116.7ms  210.7ms       69.4ms  152.8ms  leader by 47.3ms
      5                  7.5%            25.0%    129.4ms  215.6ms       75.8ms  214.2ms  leader by 53.6ms
      10                22.5%            30.0%    141.5ms  238.6ms       75.3ms  158.9ms  leader by 66.2ms
      20                22.5%            30.0%    146.8ms  318.7ms       69.1ms  118.2ms  leader by 77.7ms

    """
  with_tool(() => {
    expect run_command("--plan --samples 40 --seed 3", input: input).stdout == expected
  })
}

test "traffic at the scenario's rates meets its outages" with scenarios {
  input = three_cities + "coordinator paris\ndown v2 from 0ms\nrate bob 40"
  expected = """
    Setups for 20 proposals at 40 per second, best first:
      Setup                                                  Gave up     Mean      p95
      leader in paris                                              0   80.0ms   80.0ms
      leader in boston                                             0   80.0ms   80.0ms
      fast in paris, quorums 2 and 3, classic recovery             0   80.0ms   80.0ms
      fast in paris, quorums 2 and 3, coordinated recovery         0   80.0ms   80.0ms
      fast in boston, quorums 2 and 3, classic recovery            0   80.0ms   80.0ms
      fast in boston, quorums 2 and 3, coordinated recovery        0   80.0ms   80.0ms
      fast in delhi, quorums 2 and 3, classic recovery             0   80.0ms   80.0ms
      fast in delhi, quorums 2 and 3, coordinated recovery         0   80.0ms   80.0ms
      leader in delhi                                              0  160.0ms  160.0ms
      fast in paris, quorums 3 and 2, coordinated recovery         0  221.0ms  221.0ms
      fast in boston, quorums 3 and 2, coordinated recovery        0  221.0ms  221.0ms
      fast in paris, quorums 3 and 2, classic recovery             0  301.0ms  301.0ms
      fast in boston, quorums 3 and 2, classic recovery            0  301.0ms  301.0ms
      fast in delhi, quorums 3 and 2, coordinated recovery         0  301.0ms  301.0ms
      fast in delhi, quorums 3 and 2, classic recovery             0  441.0ms  441.0ms
      Quicker: neither.

    Latency as contention grows, with 20 proposals at random times in each row:
      Per second  Slots split  Slots recovered  Fast mean     p95  Leader mean     p95  Quicker
      0.1                0.0%             0.0%     80.0ms  80.0ms       80.0ms  80.0ms  neither
      0.2                0.0%             0.0%     80.0ms  80.0ms       80.0ms  80.0ms  neither
      0.5                0.0%             0.0%     80.0ms  80.0ms       80.0ms  80.0ms  neither
      1                  0.0%             0.0%     80.0ms  80.0ms       80.0ms  80.0ms  neither
      2                  0.0%             0.0%     80.0ms  80.0ms       80.0ms  80.0ms  neither
      5                  0.0%             0.0%     80.0ms  80.0ms       80.0ms  80.0ms  neither
      10                 0.0%             0.0%     80.0ms  80.0ms       80.0ms  80.0ms  neither
      20                 0.0%             0.0%     80.0ms  80.0ms       80.0ms  80.0ms  neither

    """
  with_tool(() => {
    expect run_command("--plan --survive 0 --samples 20", input: input).stdout == expected
  })
}

test "outages that the traffic doesn't reach add a line, and change nothing else" with scenarios {
  outages = "down virginia from 3600s\ndown oregon from 3600s"
  line = "  Outages that begin after the last proposal is sent: 2.\n"
  with_tool(() => {
    calm = run_command("--plan --samples 10", input: sample_with_rates).stdout
    expect run_command("--plan --samples 10", input: sample_with_rates + outages).stdout
      == calm.replace("  Quicker: ", "{line}  Quicker: ")
  })
}

// The only proposal is sent at 0ms.
test "later outages are counted between the offices left out and the verdict" with scenarios {
  input = three_offices + """
    delay o0 o3 6000ms
    delay o1 o3 6000ms
    delay o2 o3 6000ms
    timeout 110ms
    down v2 from 0ms until 10ms
    down v1 from 0.001ms until 10ms
    down v1 from 3600000ms
    down coordinator from 7200000ms until 7300000ms
    rate c0 2.5
    """
  with_tool(() => {
    expect run_command("--plan --samples 1", input: input).stdout.contains("""
      fast in o2, quorums 3 and 2, coordinated recovery        0  100.0ms  100.0ms
        Left out: o3, where the timeout is too short.
        Outages that begin after the last proposal is sent: 3.
        Quicker: leader by 60.0ms.
      """)
  })
}

test "the title has the sum of the rates" with scenarios {
  (ann, bob, sum) =
    each(("0.1", "0.2", "0.3"), ("0.001", "9.999", "10"), ("100000", "100000", "200000"))
  with_tool(() => {
    expect run_command(
      "--plan --samples 2",
      input: two_coasts + "rate ann {ann}\nrate bob {bob}",
    ).stdout.starts_with("Setups for 2 proposals at {sum} per second, best first:\n")
  })
}

// The best two are in different offices, and neither is in the scenario's own.
test "the rising rates are those of the reports for the best fast setup and the best leader"
    with scenarios {
  input = sample + "loss 2%\nrate taro 3\nrate mira 1\nrate omar 2\n"
  options = "--samples 30 --seed 4"
  with_tool(() => {
    planned = run_command("--plan --survive 0 {options}", input: input).stdout
    expect planned.lines()[2].starts_with("  fast in oregon, quorums 3 and 5, classic recovery")
    expect planned.lines()[12].starts_with("  leader in tokyo")

    in_oregon =
      input.replace("coordinator dublin", "coordinator oregon") + "quorums fast 3 classic 5"
    fast = run_command(options, input: in_oregon).stdout
    expect rising_columns(planned, 0, 5) == rising_columns(fast, 0, 5)

    in_tokyo = input.replace("coordinator dublin", "coordinator tokyo")
    led = run_command(options, input: in_tokyo).stdout
    expect rising_columns(planned, 5, 7) == rising_columns(led, 5, 7)
  })
}
