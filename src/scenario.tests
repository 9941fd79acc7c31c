import ./scenario_file

// Office 0 is home, and office 1 is a round trip of 20s away.
const remote = "voter v home\nclient c home\ncoordinator home\ndelay home moon 10s\n"

test "a default timeout or patience moves with the coordinator, and a given one stays" {
  (lines, timeout, patience) = each(
    ("", 20001ms, 200010ms),
    ("timeout 7s", 7s, 70s),
    ("patience 9s", 20001ms, 9s),
    ("timeout 200ms\npatience 60s", 200ms, 60s),
  )
  at_home = scenario_file.parse(remote + lines)
  moved = at_home.with_coordinator_in(1)
  expect (moved.coordinator, moved.timeout(), moved.patience()) == (1, timeout, patience)
  expect moved.with_coordinator_in(0) == at_home
}

test "a timeout can be too short for another office" {
  expect scenario_file.parse(remote + "timeout 199.999ms")
    .with_coordinator_in(1) fails TimeoutTooShort { shortest: 200ms }
}
