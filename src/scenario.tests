import random
import server/scenarios { CommandResult, run_command }
import ./command { with_tool }
import ./report { Settings }
import ./scenario_file { parse }
import ./worlds { collision, error_in, sample, three_offices, two_coasts }

// What the timeout and the patience go by.

test "the default timeout allows for jitter, and the default patience for the timeout" {
  expect parse(three_offices + "jitter 2ms").waits().timeout == 105ms
  expect parse(three_offices + "timeout 7s").waits().patience == 70s
}

// Office 0 is home, and office 1 is a round trip of 20s away.
const remote = "voter v home\nclient c home\ncoordinator home\ndelay home moon 10s\n"

test "a default timeout or patience moves with the coordinator, and a given one stays" {
  (lines, timeout, patience) = each(
    ("", 20001ms, 200010ms),
    ("timeout 7s", 7s, 70s),
    ("patience 9s", 20001ms, 9s),
    ("timeout 200ms\npatience 60s", 200ms, 60s),
  )
  at_home = parse(remote + lines)
  moved = at_home.with_coordinator_in(1)
  expect moved.coordinator == 1 and moved.waits() == Waits { timeout, patience }
  expect moved.with_coordinator_in(0) == at_home
}

test "a client with no rate counts for the default timeout and the shortest one" {
  text = "voter v a\nclient near a\nclient far b\ncoordinator a\ndelay a b 100ms\nrate near 5\n"
  expect parse(text).waits().timeout == 201ms
  expect error_in(text + "timeout 1.999ms").ends_with("it has to be at least 2ms")
}

// Messages only go between nodes of different kinds.
test "only the delays that messages take shape the timeout and the report" (seed: u32) {
  var rng = random.new(seed)
  placed = ["voter v0", "voter v1", "client c0", "client c1", "coordinator"].map(
    node => (node, rng.below(5))
  )
  var text = placed.map(((node, office)) => "{node} o{office}\n").join("")
  text += "loss 10%\npropose 0ms c0 tea\npropose 0ms c1 coffee\n"

  var used = Set<(Int, Int)>()
  for (node, from) in placed {
    for (other, to) in placed {
      if node.cut(' ').0 != other.cut(' ').0 { used.add((from, to)) }
    }
  }

  var stretched = copy text, longest = 0
  for from in 0..5 {
    for to in from..5 {
      delay = rng.below(100)
      is_used = used.has((from, to))
      if is_used { longest = max(longest, delay) }
      text += "delay o{from} o{to} {delay}ms\n"
      stretched += "delay o{from} o{to} {if is_used { delay } else { 9000 }}ms\n"
    }
  }

  settings = Settings { recovery: :classic, seed, samples: 2, shows_slots: true }
  expect parse(text).waits().timeout == (2 * longest + 1) * 1ms
  expect report.write(parse(stretched), settings) == report.write(parse(text), settings)
}

test "an office with no node changes nothing" with scenarios {
  input = two_coasts + collision + "loss 10%\n"
  spare = "delay spare east 900ms\ndelay spare west 900ms\ndelay spare hub 900ms"
  with_tool(() => {
    expect run_command("--samples 20", input: input + spare)
      == run_command("--samples 20", input: input)
  })
}

// Which timeouts are too short.

test "a tiny timeout is refused, with the shortest that would do" with scenarios {
  (input, shortest) = each(
    (sample + "timeout 0.1ms", "2.28ms"),
    (sample + "timeout 0ms", "2.28ms"),
    (three_offices + "timeout 0.999ms", "1ms"),
    (three_offices + "timeout 1ms\njitter 5ms", "1.1ms"),
  )
  with_tool(() => {
    expect run_command("--brief --samples 1", input: input) == CommandResult {
      exit_code: 1,
      stderr: "fastvotes: the timeout is too short: with these delays, it has to be at least {shortest}\n",
    }
  })
}

test "a timeout of exactly a hundredth of the longest round trip is accepted" with scenarios {
  with_tool(() => {
    expect run_command("--brief --samples 1", input: three_offices + "timeout 1ms").stdout
      .contains("c0 in o0  81.0ms  40.0ms  leader by 41.0ms")
  })
}

test "a timeout of 0ms is refused, even where messages take no time" {
  expect error_in("voter v oslo\nclient c oslo\ncoordinator oslo\ntimeout 0s")
    == "the timeout is too short: with these delays, it has to be at least 0.001ms"
}

test "a timeout can be too short for another office" {
  expect parse(remote + "timeout 199.999ms").with_coordinator_in(1) fails TimeoutTooShort {
    shortest: 200ms,
  }
}

fn in_ms(micros: Int) -> Text { "{micros / 1000}.{(micros % 1000).zero_pad(3)}ms" }

test "a timeout is accepted just when 100 of them cover the longest round trip" (seed: u32) {
  var rng = random.new(seed)
  delay = rng.below(3_600_000_001 >> rng.below(32))
  jitter = rng.below(3_600_000_001 >> rng.below(32))
  text = "voter v a\nclient c b\ncoordinator a\ndelay a b {in_ms(delay)}\njitter {in_ms(jitter)}\n"
  message = error_in(text + "timeout 0ms")
  offered = message.words().last() else panic("the message has words")
  expect message.contains("timeout")
  expect not (offered.contains(".") and offered.ends_with("0ms"))

  round_trip = 2 * (delay + jitter)
  shortest = parse(text + "timeout {offered}").waits().timeout.micros()
  expect shortest > 0 and 100 * shortest >= round_trip
  expect shortest == 1 or 100 * (shortest - 1) < round_trip
  expect error_in(text + "timeout {in_ms(shortest - 1)}") == message
}
