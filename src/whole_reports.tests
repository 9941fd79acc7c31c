// Whole reports, to the letter: one for each way that a slot's story can go, and one that pins the
// random numbers that a seed gives.
import server/scenarios { CommandResult, run_command, write_file }
import ./command { with_tool }

test "a possible winner is kept against an urgent proposal" with scenarios {
  input = """
    voter v0 o0
    voter v1 o0
    voter v2 o1
    voter v3 o1
    client c0 o0
    client c1 o1
    coordinator o2
    delay o0 o1 30ms
    delay o0 o2 10ms
    delay o1 o2 40ms
    rate c0 1
    propose 0ms c0 p1
    urgent 0ms c1 p2
    """
  expected = """
    With 4 voters, a fast quorum is 3 and a classic quorum is 3.
    The coordinator is in o2, and uses classic recovery.
    Clients time out after 81.0ms.

    Slot 0: #1 wins in classic round 1
      c0 proposes #1: p1
      c1 proposes #2 (urgent): p2
      Votes in the fast round, where 3 must agree:
        2 for #1: v0, v1
        2 for #2: v2, v3
      At 40.0ms the coordinator opens classic round 1, as the votes have split:
        voted for #1: v0, v1
        voted for #2: v2, v3
      At 120.0ms the coordinator picks #1, going by these reports:
        voted for #1: v0, v1
        voted for #2: v2
        not heard from: v3
        #1 can have at most 3 of the 3 fast votes needed.
        #2 can have at most 2 of the 3 fast votes needed.
        For all that these reports show, #1 could have won the fast round, so it is kept.
      Votes in classic round 1, where 3 must agree:
        4 for #1: v0, v1, v2, v3

    Slot 1: #2 wins in the fast round
      c1 proposes #2 (urgent): p2
      Votes in the fast round, where 3 must agree:
        4 for #2: v0, v1, v2, v3

    Latency of the schedule, until each client knows that it has won:
      Proposal    Sent at  Slots lost     Fast  Leader
      #1 from c0    0.0ms           0  190.0ms  80.0ms
      #2 from c1    0.0ms           1  220.0ms  80.0ms
      Mean: fast 205.0ms, leader 80.0ms. Quicker: leader by 125.0ms.

    Latency of a lone proposal, with no jitter, loss or outage:
      Client      Fast  Leader         Quicker
      c0 in o0  60.0ms  80.0ms  fast by 20.0ms
      c1 in o1  60.0ms  80.0ms  fast by 20.0ms

    Latency as contention grows, with 1 proposal at random times in each row:
      Per second  Slots split  Slots recovered  Fast mean     p95  Leader mean     p95         Quicker
      0.2                0.0%             0.0%     60.0ms  60.0ms       80.0ms  80.0ms  fast by 20.0ms
      0.5                0.0%             0.0%     60.0ms  60.0ms       80.0ms  80.0ms  fast by 20.0ms
      1                  0.0%             0.0%     60.0ms  60.0ms       80.0ms  80.0ms  fast by 20.0ms
      2                  0.0%             0.0%     60.0ms  60.0ms       80.0ms  80.0ms  fast by 20.0ms
      5                  0.0%             0.0%     60.0ms  60.0ms       80.0ms  80.0ms  fast by 20.0ms
      10                 0.0%             0.0%     60.0ms  60.0ms       80.0ms  80.0ms  fast by 20.0ms
      20                 0.0%             0.0%     60.0ms  60.0ms       80.0ms  80.0ms  fast by 20.0ms
      50                 0.0%             0.0%     60.0ms  60.0ms       80.0ms  80.0ms  fast by 20.0ms

    """
  with_tool(() => {
    write_file("offices.txt", input)
    expect run_command("offices.txt --samples 1")
      == CommandResult { exit_code: 0, stdout: expected }
  })
}

test "a second recovery follows the first" with scenarios {
  input = """
    voter v0 o0
    voter v1 o0
    voter v2 o1
    voter v3 o1
    client c0 o0
    client c1 o1
    coordinator o2
    delay o0 o1 30ms
    delay o0 o2 10ms
    delay o1 o2 40ms
    timeout 60ms
    down coordinator from 121ms until 122ms
    down v3 from 100ms
    down v1 from 125ms until 135ms
    rate c0 1
    propose 0ms c0 p1
    propose 0ms c1 p2
    """
  expected = """
    With 4 voters, a fast quorum is 3 and a classic quorum is 3.
    The coordinator is in o2, and uses classic recovery.
    Clients time out after 60.0ms.

    Slot 0: #1 wins in classic round 2
      c0 proposes #1: p1
      c1 proposes #2: p2
      Votes in the fast round, where 3 must agree:
        2 for #1: v0, v1
        2 for #2: v2, v3
      At 40.0ms the coordinator opens classic round 1, as the votes have split:
        voted for #1: v0, v1
        voted for #2: v2, v3
      At 120.0ms the coordinator picks #1, going by these reports:
        voted for #1: v0, v1
        voted for #2: v2
        not heard from: v3
        #1 can have at most 3 of the 3 fast votes needed.
        #2 can have at most 2 of the 3 fast votes needed.
        For all that these reports show, #1 could have won the fast round, so it is kept.
      Votes in classic round 1, where 3 must agree:
        2 for #1: v0, v2
      At 130.0ms the coordinator opens classic round 2, as a client has timed out.
      At 210.0ms the coordinator picks #1, going by these reports:
        voted for #1 in classic round 1: v0, v2
        voted for #1: v1
        not heard from: v3
        The latest reported vote is for #1, in classic round 1. No other can have won, so it is kept.
      Votes in classic round 2, where 3 must agree:
        3 for #1: v0, v1, v2

    Slot 1: #2 wins in the fast round
      c1 proposes #2: p2
      Votes in the fast round, where 3 must agree:
        3 for #2: v0, v1, v2

    Latency of the schedule, until each client knows that it has won:
      Proposal    Sent at  Slots lost     Fast  Leader
      #1 from c0    0.0ms           0  280.0ms  80.0ms
      #2 from c1    0.0ms           1  310.0ms  80.0ms
      Mean: fast 295.0ms, leader 80.0ms. Quicker: leader by 215.0ms.

    Latency of a lone proposal, with no jitter, loss or outage:
      Client      Fast  Leader         Quicker
      c0 in o0  60.0ms  80.0ms  fast by 20.0ms
      c1 in o1  60.0ms  80.0ms  fast by 20.0ms

    Latency as contention grows, with 1 proposal at random times in each row:
      Per second  Slots split  Slots recovered  Fast mean     p95  Leader mean     p95         Quicker
      0.2                0.0%             0.0%     60.0ms  60.0ms       80.0ms  80.0ms  fast by 20.0ms
      0.5                0.0%             0.0%     60.0ms  60.0ms       80.0ms  80.0ms  fast by 20.0ms
      1                  0.0%             0.0%     60.0ms  60.0ms       80.0ms  80.0ms  fast by 20.0ms
      2                  0.0%             0.0%     60.0ms  60.0ms       80.0ms  80.0ms  fast by 20.0ms
      5                  0.0%             0.0%     60.0ms  60.0ms       80.0ms  80.0ms  fast by 20.0ms
      10                 0.0%             0.0%     60.0ms  60.0ms       80.0ms  80.0ms  fast by 20.0ms
      20                 0.0%             0.0%     60.0ms  60.0ms       80.0ms  80.0ms  fast by 20.0ms
      50                 0.0%             0.0%     60.0ms  60.0ms       80.0ms  80.0ms  fast by 20.0ms

    """
  with_tool(() => {
    expect run_command("--samples 1", input: input).stdout == expected
  })
}

test "a recovery that finds no votes picks the value that prompted it" with scenarios {
  input = """
    voter v0 o0
    voter v1 o1
    voter v2 o2
    voter v3 o2
    voter v4 o2
    client c0 o0
    client c1 o1
    coordinator o3
    delay o0 o1 50ms
    delay o0 o2 50ms
    delay o0 o3 10ms
    delay o1 o2 50ms
    delay o1 o3 10ms
    delay o2 o3 5ms
    quorums fast 5 classic 3
    rate c0 1
    propose 0ms c0 p1
    propose 0ms c1 p2
    """
  expected = """
    With 5 voters, a fast quorum is 5 and a classic quorum is 3.
    The coordinator is in o3, and uses classic recovery.
    Clients time out after 101.0ms.

    Slot 0: #2 wins in classic round 1
      c0 proposes #1: p1
      c1 proposes #2: p2
      Votes in the fast round, where 5 must agree:
        1 for #1: v0
        1 for #2: v1
      At 10.0ms the coordinator opens classic round 1, as the votes have split:
        voted for #1: v0
        voted for #2: v1
        not heard from: v2, v3, v4
      At 20.0ms the coordinator picks #2, going by these reports:
        didn't vote: v2, v3, v4
        not heard from: v0, v1
        Nothing can have won, so any value is safe. #2 is the one that prompted this round.
      Votes in classic round 1, where 3 must agree:
        5 for #2: v0, v1, v2, v3, v4

    Slot 1: #1 wins in the fast round
      c0 proposes #1: p1
      Votes in the fast round, where 5 must agree:
        5 for #1: v0, v1, v2, v3, v4

    Latency of the schedule, until each client knows that it has won:
      Proposal    Sent at  Slots lost     Fast  Leader
      #1 from c0    0.0ms           1  110.0ms  30.0ms
      #2 from c1    0.0ms           0   40.0ms  30.0ms
      Mean: fast 75.0ms, leader 30.0ms. Quicker: leader by 45.0ms.

    Latency of a lone proposal, with no jitter, loss or outage:
      Client      Fast  Leader           Quicker
      c0 in o0  70.0ms  30.0ms  leader by 40.0ms
      c1 in o1  70.0ms  30.0ms  leader by 40.0ms

    Latency as contention grows, with 1 proposal at random times in each row:
      Per second  Slots split  Slots recovered  Fast mean     p95  Leader mean     p95           Quicker
      0.1                0.0%             0.0%     70.0ms  70.0ms       30.0ms  30.0ms  leader by 40.0ms
      0.2                0.0%             0.0%     70.0ms  70.0ms       30.0ms  30.0ms  leader by 40.0ms
      0.5                0.0%             0.0%     70.0ms  70.0ms       30.0ms  30.0ms  leader by 40.0ms
      1                  0.0%             0.0%     70.0ms  70.0ms       30.0ms  30.0ms  leader by 40.0ms
      2                  0.0%             0.0%     70.0ms  70.0ms       30.0ms  30.0ms  leader by 40.0ms
      5                  0.0%             0.0%     70.0ms  70.0ms       30.0ms  30.0ms  leader by 40.0ms
      10                 0.0%             0.0%     70.0ms  70.0ms       30.0ms  30.0ms  leader by 40.0ms
      20                 0.0%             0.0%     70.0ms  70.0ms       30.0ms  30.0ms  leader by 40.0ms
      50                 0.0%             0.0%     70.0ms  70.0ms       30.0ms  30.0ms  leader by 40.0ms

    """
  with_tool(() => {
    expect run_command("--samples 1", input: input).stdout == expected
  })
}

test "a slot stays undecided, and neither way wins" with scenarios {
  input = """
    voter v0 o0
    voter v1 o1
    voter v2 o2
    client c0 o0
    coordinator o1
    delay o0 o1 20ms
    delay o0 o2 50ms
    delay o1 o2 40ms
    patience 300ms
    down v1 from 0ms
    down v2 from 0ms
    down v0 from 10ms
    rate c0 1
    propose 0ms c0 p1
    """
  expected = """
    With 3 voters, a fast quorum is 3 and a classic quorum is 2.
    The coordinator is in o1, and uses classic recovery.
    Clients time out after 101.0ms.

    Slot 0: undecided
      c0 proposes #1: p1
      Votes in the fast round, where 3 must agree:
        1 for #1: v0
      At 121.0ms the coordinator opens classic round 1, as a client has timed out.
      Votes in classic round 1, where 2 must agree:
        none

    Latency of the schedule, until each client knows that it has won:
      Proposal    Sent at  Slots lost     Fast   Leader
      #1 from c0    0.0ms           0  gave up  gave up
      No proposal won both ways, so there's no mean to compare.

    Latency of a lone proposal, with no jitter, loss or outage:
      Client       Fast  Leader           Quicker
      c0 in o0  100.0ms  40.0ms  leader by 60.0ms

    Latency as contention grows, with 1 proposal at random times in each row:
      Per second  Slots split  Slots recovered  Fast mean      p95  Leader mean     p95           Quicker
      0.1                0.0%             0.0%    100.0ms  100.0ms       40.0ms  40.0ms  leader by 60.0ms
      0.2                0.0%             0.0%    100.0ms  100.0ms       40.0ms  40.0ms  leader by 60.0ms
      0.5                0.0%             0.0%    100.0ms  100.0ms       40.0ms  40.0ms  leader by 60.0ms
      1                  0.0%             0.0%    100.0ms  100.0ms       40.0ms  40.0ms  leader by 60.0ms
      2                  0.0%             0.0%    100.0ms  100.0ms       40.0ms  40.0ms  leader by 60.0ms
      5                  0.0%             0.0%    100.0ms  100.0ms       40.0ms  40.0ms  leader by 60.0ms
      10                 0.0%             0.0%    100.0ms  100.0ms       40.0ms  40.0ms  leader by 60.0ms
      20                 0.0%             0.0%    100.0ms  100.0ms       40.0ms  40.0ms  leader by 60.0ms
      50                 0.0%             0.0%    100.0ms  100.0ms       40.0ms  40.0ms  leader by 60.0ms

    """
  with_tool(() => {
    expect run_command("--samples 1", input: input).stdout == expected
  })
}

test "a seed picks the jitter, the losses and the random schedules" with scenarios {
  input = """
    voter v0 o0
    voter v1 o1
    voter v2 o2
    voter v3 o3
    voter v4 o4
    client c0 o0
    client c1 o1
    client c2 o2
    client c3 o3
    client c4 o4
    coordinator o2
    delay o0 o1 35ms
    delay o0 o2 34ms
    delay o0 o3 74ms
    delay o0 o4 93ms
    delay o1 o2 60ms
    delay o1 o3 49ms
    delay o1 o4 110ms
    delay o2 o3 101ms
    delay o2 o4 61ms
    delay o3 o4 63ms
    patience 10ms
    jitter 4ms
    loss 5%
    propose 0ms c4 p1
    propose 1000ms c3 p2
    propose 1005ms c2 p3
    propose 3000ms c0 p4
    propose 3000ms c1 p5
    propose 3010ms c4 p6
    """
  expected = """
    With 5 voters, a fast quorum is 4 and a classic quorum is 3.
    The coordinator is in o2, and uses classic recovery.
    Clients time out after 229.0ms.

    Latency of the schedule, until each client knows that it has won:
      Proposal     Sent at  Slots lost     Fast   Leader
      #1 from c4     0.0ms           0  190.4ms  196.7ms
      #2 from c3  1000.0ms           0  gave up  gave up
      #3 from c2  1005.0ms           0  gave up  gave up
      #4 from c0  3000.0ms           0  gave up  194.9ms
      #5 from c1  3000.0ms           0  gave up  132.6ms
      #6 from c4  3010.0ms           0  gave up  gave up
      Mean of those that won both ways: fast 190.4ms, leader 196.7ms. Fewer given up: leader.

    Latency of a lone proposal, with no jitter, loss or outage:
      Client       Fast   Leader           Quicker
      c0 in o0  148.0ms  129.0ms  leader by 19.0ms
      c1 in o1  120.0ms  129.0ms     fast by 9.0ms
      c2 in o2  122.0ms  120.0ms   leader by 2.0ms
      c3 in o3  148.0ms  209.0ms    fast by 61.0ms
      c4 in o4  186.0ms  188.0ms     fast by 2.0ms

    Latency as contention grows, with 20 proposals at random times in each row:
      Per second  Slots split  Slots recovered  Fast mean      p95  Leader mean      p95                 Quicker
      0.05               0.0%             0.0%    166.7ms  226.3ms      169.8ms  228.9ms    fewer given up: fast
      0.1                0.0%             0.0%    166.7ms  226.3ms      169.8ms  228.9ms    fewer given up: fast
      0.2                0.0%             0.0%    166.7ms  226.3ms      169.8ms  228.9ms    fewer given up: fast
      0.5                0.0%             0.0%    166.7ms  226.3ms      169.8ms  228.9ms    fewer given up: fast
      1                  0.0%             0.0%    165.4ms  226.3ms      166.7ms  217.3ms    fewer given up: fast
      2                  0.0%             0.0%    173.0ms  240.0ms      161.8ms  218.0ms        leader by 11.2ms
      5                 11.1%            11.1%    161.6ms  290.7ms      161.3ms  216.7ms  fewer given up: leader
      10                25.0%            25.0%    174.2ms  223.2ms      155.4ms  215.7ms  fewer given up: leader
      20                42.9%            42.9%    215.4ms  365.1ms      165.4ms  213.6ms  fewer given up: leader
      At 0.05 per second, the figures leave out 2 that didn't win both ways.
      At 0.1 per second, the figures leave out 2 that didn't win both ways.
      At 0.2 per second, the figures leave out 2 that didn't win both ways.
      At 0.5 per second, the figures leave out 2 that didn't win both ways.
      At 1 per second, the figures leave out 3 that didn't win both ways.
      At 2 per second, the figures leave out 4 that didn't win both ways.
      At 5 per second, the figures leave out 10 that didn't win both ways.
      At 10 per second, the figures leave out 11 that didn't win both ways.
      At 20 per second, the figures leave out 14 that didn't win both ways.

    """
  with_tool(() => {
    expect run_command("--brief --samples 20 --seed 7", input: input).stdout == expected
  })
}
