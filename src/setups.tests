import ./scenario_file

fn one_office(voters: Size) -> Scenario {
  lines = List.filled_by(voters, id => "voter v{id} home\n").join("")
  scenario_file.parse(lines + "client c home\ncoordinator home")
}

fn sizes(voters: Size, down: Int) -> List<(Int, Int)> {
  allowed(one_office(voters), down).filter_map(setup => {
    if setup.protocol is :fast(quorums, :classic) { (quorums.fast, quorums.classic) } else { none }
  })
}

expect sizes(1, 0) == [(1, 1)]
expect sizes(5, 0) == [(3, 5), (4, 3), (5, 3)]
expect sizes(5, 1) == [(4, 3), (5, 3)]
expect sizes(7, 2) == [(5, 5), (6, 4), (7, 4)]

test "each fast size has the smallest classic size that's accepted, if that survives enough" {
  voters = each(1..=12)
  down = each(0..=(voters - 1) / 2)
  var expected: List<Protocol> = [:leader]
  for fast in 0..=voters {
    for classic in 0..=voters {
      quorums = Quorums.new(voters, fast, classic) catch _ { continue }
      if classic + down <= voters {
        expected += RecoveryMode.all.map(mode => Protocol.fast(quorums, mode))
      }

      break
    }
  }

  expect allowed(one_office(voters), down).map(setup => setup.protocol) == expected
}

test "an office with no node is tried, unless the timeout is too short for it" {
  (timeout, offices) = each(("200ms", [0, 0, 0, 1, 1, 1][..]), ("199.999ms", [1, 1, 1][..]))
  text = "delay moon home 10s\nvoter v home\nclient c home\ncoordinator home\ntimeout {timeout}"
  expect allowed(scenario_file.parse(text), 0).map(setup => setup.office) == offices
}
