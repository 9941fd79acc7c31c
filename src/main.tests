// These tests run the real main on a simulated machine.
import server/scenarios { CommandResult, run_command, write_file }
import ./command { rising_columns, rising_rates, with_tool }
import ./worlds { collision, far_voter, sample, three_cities, three_offices, two_coasts }

test "a scenario comes from a file or from standard input" with scenarios {
  with_tool(() => {
    write_file("coasts", two_coasts + collision)
    result = run_command("coasts")
    expect result.exit_code == 0 and result.stdout.contains("Slot 1: #2 wins in the fast round")
    expect run_command("", input: two_coasts + collision) == result
  })
}

test "each proposal is compared with a leader's handling of it" with scenarios {
  with_tool(() => {
    output = run_command("--brief", input: two_coasts + collision).stdout
    expect not output.contains("Slot 0")
    expect output.contains("""
      Latency of the schedule, until each client knows that it has won:
        Proposal     Sent at  Slots lost     Fast  Leader
        #1 from ann    0.0ms           0  190.0ms  80.0ms
        #2 from bob    0.0ms           1  220.0ms  80.0ms
        Mean: fast 205.0ms, leader 80.0ms. Quicker: leader by 125.0ms.
      """)
  })
}

test "a proposal that was given up has no latency" with scenarios {
  input = two_coasts + "down coordinator from 0ms\npropose 0ms ann tea"
  with_tool(() => {
    expect run_command("", input: input).stdout
      .contains("60.0ms  gave up\n  No proposal won both ways")
  })
}

// The leader misses the second proposal until it's sent again, and never gets the third.
test "the schedule's means say when they leave a proposal out" with scenarios {
  input = two_coasts + """
    timeout 100ms
    down coordinator from 1s until 1050ms
    down coordinator from 2s
    propose 0s bob tea
    propose 1s ann milk
    propose 2s ann coffee
    """
  with_tool(() => {
    expect run_command("--samples 1", input: input).stdout.contains("""
      Latency of the schedule, until each client knows that it has won:
        Proposal      Sent at  Slots lost    Fast   Leader
        #1 from bob     0.0ms           0  60.0ms   80.0ms
        #2 from ann  1000.0ms           0  60.0ms  180.0ms
        #3 from ann  2000.0ms           0  60.0ms  gave up
        Mean of those that won both ways: fast 60.0ms, leader 130.0ms. Fewer given up: fast.
      """)
  })
}

test "the seed picks the schedule's jitter, with a leader and without" with scenarios {
  input = two_coasts + "jitter 20ms\npropose 0ms ann tea"
  with_tool(() => {
    rows = [7, 8].map(seed => {
      output = run_command("--samples 1 --seed {seed}", input: input).stdout
      row = output.lines().first_where(line => line.contains("#1 from")) else panic("#1 has a row")
      row.words().map(word => "{word}")
    })

    (fast, leader) = (5, 6)
    expect rows[0][fast] != rows[1][fast] and rows[0][leader] != rows[1][leader]
  })
}

test "the report says which settings it used" with scenarios {
  input = two_coasts + "quorums fast 4 classic 3"
  with_tool(() => {
    output = run_command("--recovery coordinated", input: input).stdout
    expect output.starts_with("""
      With 4 voters, a fast quorum is 4 and a classic quorum is 3.
      The coordinator is in hub, and uses coordinated recovery.
      Clients time out after 81.0ms.
      """)
    expect output.contains("with 1,000 proposals at random times")
  })
}

test "recovery can be coordinated" with scenarios {
  with_tool(() => {
    expect run_command("--recovery coordinated", input: two_coasts + collision).stdout
      .contains("At 40.0ms the coordinator picks #1")
  })
}

test "the report depends on the seed alone" with scenarios {
  input = two_coasts + collision + "jitter 20ms\nloss 10%"
  with_tool(() => {
    first = run_command("--seed 7", input: input)
    expect run_command("--seed 7", input: input) == first
    expect run_command("--seed 8", input: input) != first
  })
}

test "each failure has its exit code, and prints no report" with scenarios {
  with_tool(() => {
    expect run_command("", input: two_coasts + "quorums fast 3 classic 2") == CommandResult {
      exit_code: 1,
      stderr: "fastvotes: quorums of fast 3 and classic 2 are refused for 4 voters: "
        + "two fast quorums and a classic quorum might share no voter\n",
    }

    write_file("binary", [0xff])
    expect run_command("binary")
      == CommandResult { exit_code: 1, stderr: "fastvotes: the scenario isn't UTF-8\n" }
    expect run_command("x")
      == CommandResult { exit_code: 2, stderr: "fastvotes: \"x\": no such file or folder\n" }
    expect run_command("--recovery never", input: two_coasts + collision).exit_code == 2
  })
}

test "a majority is too small a fast quorum for five voters" with scenarios {
  voters = List.filled_by(5, id => "voter v{id} o0\n").join("")
  with_tool(() => {
    result =
      run_command("", input: voters + "client c0 o0\ncoordinator o0\nquorums fast 3 classic 3\n")
    expect result.exit_code == 1
      and result.stdout == ""
      and result.stderr.contains("share no voter")
  })
}

test "an office with no node changes nothing" with scenarios {
  input = two_coasts + collision + "loss 10%\n"
  spare = "delay spare east 900ms\ndelay spare west 900ms\ndelay spare hub 900ms"
  with_tool(() => {
    expect run_command("--samples 20", input: input + spare)
      == run_command("--samples 20", input: input)
  })
}

test "a year's patience still ends in a report" with scenarios {
  input = three_offices + """
    patience 31536000000ms
    down v1 from 1000ms
    down v2 from 1000ms
    propose 0ms c0 p1
    propose 2000ms c0 p2
    """
  with_tool(() => {
    output = run_command("--brief --samples 1", input: input).stdout
    expect output.contains("Clients time out after 101.0ms.")
    expect output.contains("""
      #1 from c0     0.0ms           0  100.0ms   40.0ms
        #2 from c0  2000.0ms           0  gave up  gave up
      """)
  })
}

// Plays a proposal at the start of each outage, in which every voter is down. Times are in ms.
fn through_outages(lines: Str, outages: [(Int, Int)]) -> Text {
  var input = "{three_offices}timeout 110ms\n{lines}\n"
  for (from, until) in outages {
    input += "propose {from}ms c0 x\n"
    for id in 0..3 { input += "down v{id} from {from}ms until {until}ms\n" }
  }

  run_command("--brief --samples 1", input: input).stdout
}

test "a client asks less often once it has waited 100 timeouts" with scenarios {
  with_tool(() => {
    expect through_outages("", [(0, 5000), (10_000, 50_000)]).contains("""
      #1 from c0      0.0ms           0   5100.0ms   5100.0ms
        #2 from c0  10000.0ms           0  40182.4ms  40142.4ms
      """)
  })
}

test "a client that asks less often gives up at its first timeout after its patience"
    with scenarios {
  with_tool(() => {
    expect through_outages("patience 30000ms", [(0, 29_700), (100_000, 130_400)]).contains("""
      #1 from c0       0.0ms           0  29832.9ms  29792.9ms
        #2 from c0  100000.0ms           0    gave up    gave up
      """)
  })
}

test "a tiny timeout is refused, with the shortest that would do" with scenarios {
  (input, shortest) = each(
    (sample + "timeout 0.1ms", "2.28ms"),
    (sample + "timeout 0ms", "2.28ms"),
    (three_offices + "timeout 0.999ms", "1ms"),
    (three_offices + "timeout 1ms\njitter 5ms", "1.1ms"),
  )
  with_tool(() => {
    expect run_command("--brief --samples 1", input: input) == CommandResult {
      exit_code: 1,
      stderr: "fastvotes: the timeout is too short: with these delays, it has to be at least {shortest}\n",
    }
  })
}

test "a timeout of exactly a hundredth of the longest round trip is accepted" with scenarios {
  with_tool(() => {
    expect run_command("--brief --samples 1", input: three_offices + "timeout 1ms").stdout
      .contains("c0 in o0  81.0ms  40.0ms  leader by 41.0ms")
  })
}

test "a bad rate is refused with its line" with scenarios {
  input = three_cities + "coordinator delhi\nrate ann 100000\nrate bob 0.0005"
  with_tool(() => {
    result = run_command("", input: input)
    expect result.exit_code == 1 and result.stdout == "" and result.stderr.contains("line 11")
  })
}

test "an urgent line with no value is refused" with scenarios {
  input = "voter v0 o0\nclient c0 o0\ncoordinator o0\nurgent 5ms c0\n"
  with_tool(() => {
    expect run_command("", input: input) == CommandResult {
      exit_code: 1,
      stderr: "fastvotes: line 4: expected \"urgent TIME CLIENT VALUE\"\n",
    }
  })
}

test "a carriage return ends a proposal or a comment" with scenarios {
  (network, some(schedule)) = sample.cut_text("# One proposal") else panic("it has that comment")
  with_tool(() => {
    result =
      run_command("--samples 1", input: "{network}# One proposal{schedule.replace("\n", "\r")}")
    expect result.stdout.contains("Quicker: leader by 220.4ms.")
    expect result == run_command("--samples 1", input: sample)
  })
}

test "line endings can be mixed" with scenarios {
  input =
    "voter v0 o0\nvoter v1 o1\r\nvoter v2 o2\nclient c0 o0\r\nclient c1 o1\ncoordinator o0\r\n"
      + "delay o0 o1 20ms\ndelay o0 o2 50ms\r\ndelay o1 o2 40ms\nrate c0 1\r\n"
      + "# the schedule\rpropose 0ms c0 p1\rpropose 0ms c1 p2\rpropose 1000ms c1 p3\r"
  with_tool(() => {
    expect run_command("--samples 1", input: input).stdout.contains("""
      #1 from c0     0.0ms           0  100.0ms  40.0ms
        #2 from c1     0.0ms           1  160.0ms  40.0ms
        #3 from c1  1000.0ms           0   80.0ms  40.0ms
        Mean: fast 113.3ms, leader 40.0ms. Quicker: leader by 73.3ms.
      """)
  })
}

test "a refusal's line number counts every kind of ending" with scenarios {
  input = "voter v0 o0\r\nclient c0 o0\r\r\ncoordinator o0\n\rpropose 0ms c0 p1\rbogus\n"
  with_tool(() => {
    expect run_command("", input: input) == CommandResult {
      exit_code: 1,
      stderr: "fastvotes: line 7: no line can begin with \"bogus\"\n",
    }
  })
}
