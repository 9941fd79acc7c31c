import random
import server/scenarios { CommandResult, run_command }
import ./command { with_tool }
import ./scenario { Waits }
import ./worlds { error_in, sample, three_cities }

const nodes = """
  # Two offices
  voter v1 oslo
  voter v2 lima
  client ann lima
  coordinator oslo
  delay oslo lima 90.5ms

  """

test "settings have defaults" {
  scenario = parse(nodes)
  expect scenario.delay(:client(0), :coordinator) == 90500us
  expect scenario.delay(:coordinator, :voter(1)) == 90500us
  expect scenario.delay(:coordinator, :voter(0)) == 0ms
  expect scenario.quorums == Quorums.usual(2)
  expect scenario.jitter == 0ms and scenario.waits() == Waits { timeout: 182ms, patience: 60s }
}

test "settings can be given" {
  scenario = parse(nodes + "jitter 2ms\nloss 25%\ntimeout 1.5s\npatience 9s\ndelay oslo oslo 1ms")
  expect scenario.jitter == 2ms and scenario.waits() == Waits { timeout: 1500ms, patience: 9s }
  expect scenario.loss == 0.25
  expect scenario.delay(:coordinator, :voter(0)) == 1ms
}

test "proposals and outages name their nodes" {
  scenario =
    parse(nodes + "propose 1s ann close  #5\ndown v2 from 1s\ndown coordinator from 0s until 2s")
  expect scenario.proposals == [Proposal { at: 1s, client: 0, text: "close #5" }]
  expect scenario.outages[0] == Outage { node: :voter(1), from: 1s, until: none }
  expect scenario.outages[1] == Outage { node: :coordinator, from: 0s, until: 2s }
}

test "only ASCII white space is collapsed in a value" {
  expect parse(nodes + "propose 0ms ann a \t b\u{a0}\u{a0}c\u{3000}\u{3000}d").proposals[0].text
    == "a b\u{a0}\u{a0}c\u{3000}\u{3000}d"
}

test "urgent proposals are numbered with the others, in the order of their lines" {
  lines = "propose 2s ann urgent care\nurgent 3s ann freeze  deploys\npropose 1s ann tea"
  expect parse(nodes + lines).proposals == [
    Proposal { at: 2s, client: 0, text: "urgent care", is_urgent: false },
    Proposal { at: 3s, client: 0, text: "freeze deploys", is_urgent: true },
    Proposal { at: 1s, client: 0, text: "tea", is_urgent: false },
  ]
}

test "a bad urgent line is refused as a bad propose line is" {
  rest = each("", "5ms ann", "5 ann x", "-1ms ann x", "0ms bob x", "0ms v1 x", "0ms ann \u{1b}")
  refusal = error_in("{nodes}propose {rest}")
  expect refusal.starts_with("line 7: ")
  expect error_in("{nodes}urgent {rest}") == refusal.replace("propose", "urgent")
}

test "an urgent line with no value is refused" with scenarios {
  input = "voter v0 o0\nclient c0 o0\ncoordinator o0\nurgent 5ms c0\n"
  with_tool(() => {
    expect run_command("", input: input) == CommandResult {
      exit_code: 1,
      stderr: "fastvotes: line 4: expected \"urgent TIME CLIENT VALUE\"\n",
    }
  })
}

test "a rate is from 0.001 to 100000, with up to three decimals" {
  (number, thousandths) = each(("0.001", 1), ("2.5", 2500), ("100000", 100_000_000))
  expect parse(nodes + "rate ann {number}").rates.get(0)?.units == thousandths
}

test "any other rate is refused" {
  number = each("0", "-1", "0.0005", "1.2345", "100000.001", "99999999999999999999", "2/s")
  expect error_in(nodes + "rate ann {number}")
    == "line 7: expected a rate from 0.001 to 100000, with up to three decimals, not \"{number}\""
}

expect error_in(nodes + "rate ann 1\nrate ann 1") == "line 8: ann already has a rate"

test "a bad rate is refused with its line" with scenarios {
  input = three_cities + "coordinator delhi\nrate ann 100000\nrate bob 0.0005"
  with_tool(() => {
    result = run_command("", input: input)
    expect result.exit_code == 1 and result.stdout == "" and result.stderr.contains("line 11")
  })
}

test "a bad line is refused with its number" {
  (line, message) = each(
    ("vote v3 oslo", "no line can begin with \"vote\""),
    ("voter \u{1b}[2J oslo", "control characters aren't allowed"),
    ("voter v3", "expected \"voter NAME OFFICE\""),
    ("client v1 oslo", "the name v1 is taken"),
    ("coordinator lima", "an earlier line has already set this"),
    ("delay lima oslo 1ms", "lima and oslo already have a delay"),
    ("propose 0ms ann", "expected \"propose TIME CLIENT VALUE\""),
    ("propose 0ms bob x", "no line above this one declares bob"),
    ("propose 0ms v1 x", "v1 isn't a client"),
    ("rate ann", "expected \"rate CLIENT NUMBER\""),
    ("rate bob 1", "no line above this one declares bob"),
    ("rate v1 1", "v1 isn't a client"),
    ("rate coordinator 1", "coordinator isn't a client"),
    ("jitter 5", "expected a time such as 38ms or 1.5s, not \"5\""),
    ("jitter 0.0001ms", "expected a time such as 38ms or 1.5s, not \"0.0001ms\""),
    ("jitter -1ms", "-1ms isn't between 0ms and a year"),
    ("jitter 31536001s", "31536001s isn't between 0ms and a year"),
    ("jitter 3601s", "a delay can't be more than an hour"),
    ("patience 0s", "a client has to wait for more than 0ms"),
    ("loss 101%", "expected a share from 0% to 100%, not \"101%\""),
    ("quorums fast -1 classic 2", "expected a number of voters, not \"-1\""),
    ("down ann from 0s", "only a voter or the coordinator can be down"),
    ("down v1 from 1s until 1s", "an outage has to end after it starts"),
  )
  expect error_in(nodes + line) == "line 7: {message}"
}

test "an incomplete scenario is refused" {
  expect error_in("") == "there are no voters"
  expect error_in("voter v oslo") == "there are no clients"
  expect error_in("voter v oslo\nclient c oslo") == "there's no coordinator"
  expect error_in(nodes + "voter v3 pune") == "there's no delay between oslo and pune"
}

test "unsafe quorums are refused" {
  expect error_in(nodes + "quorums fast 1 classic 2")
    == "quorums of fast 1 and classic 2 are refused for 2 voters: "
      + "two fast quorums and a classic quorum might share no voter"
}

test "a majority is too small a fast quorum for five voters" with scenarios {
  voters = List.filled_by(5, id => "voter v{id} o0\n").join("")
  with_tool(() => {
    result =
      run_command("", input: voters + "client c0 o0\ncoordinator o0\nquorums fast 3 classic 3\n")
    expect result.exit_code == 1
      and result.stdout == ""
      and result.stderr.contains("share no voter")
  })
}

test "no word makes the reader panic" (word: Text) {
  for start in ["jitter", "loss", "quorums fast 2 classic", "down v1 from", "rate ann", ""] {
    for unit in ["", "ms", "s", "%"] { _ = error_in("{nodes}{start} {word}{unit}") }
  }
}

test "a scenario reads the same whichever line endings it has" (seed: u32) {
  var rng = random.new(seed)
  extras = ["", " ", "# a note", "propose 0ms ann tea", "urgent 1s ann stop now ", "jitter 1ms"]
  lines = nodes.lines() + List.filled_by(rng.below(8), _ => extras[rng.below(extras.size)])
  var mixed: Text = if rng.chance(0.2) { "\u{feff}" } else { "" }
  for line in lines {
    mixed += line

    // Straight after a carriage return, a line feed wouldn't be an ending of its own.
    mixed += ["\r", "\r\n", "\n"][rng.below(if mixed.ends_with("\r") { 2 } else { 3 })]
  }

  plain = lines.join("\n") + "\n"
  expect error_in(mixed) == error_in(plain)
  expect error_in(mixed + "bogus") == error_in(plain + "bogus")
  if error_in(plain) == "no error" {
    expect parse(mixed) == parse(plain)
    expect error_in(mixed + "bogus").starts_with("line {lines.size + 1}: ")
  }
}

test "a carriage return ends a proposal or a comment" with scenarios {
  (network, some(schedule)) = sample.cut_text("# One proposal") else panic("it has that comment")
  with_tool(() => {
    result =
      run_command("--samples 1", input: "{network}# One proposal{schedule.replace("\n", "\r")}")
    expect result.stdout.contains("Quicker: leader by 220.4ms.")
    expect result == run_command("--samples 1", input: sample)
  })
}

test "line endings can be mixed" with scenarios {
  input =
    "voter v0 o0\nvoter v1 o1\r\nvoter v2 o2\nclient c0 o0\r\nclient c1 o1\ncoordinator o0\r\n"
      + "delay o0 o1 20ms\ndelay o0 o2 50ms\r\ndelay o1 o2 40ms\nrate c0 1\r\n"
      + "# the schedule\rpropose 0ms c0 p1\rpropose 0ms c1 p2\rpropose 1000ms c1 p3\r"
  with_tool(() => {
    expect run_command("--samples 1", input: input).stdout.contains("""
      #1 from c0     0.0ms           0  100.0ms  40.0ms
        #2 from c1     0.0ms           1  160.0ms  40.0ms
        #3 from c1  1000.0ms           0   80.0ms  40.0ms
        Mean: fast 113.3ms, leader 40.0ms. Quicker: leader by 73.3ms.
      """)
  })
}

test "a refusal's line number counts every kind of ending" with scenarios {
  input = "voter v0 o0\r\nclient c0 o0\r\r\ncoordinator o0\n\rpropose 0ms c0 p1\rbogus\n"
  with_tool(() => {
    expect run_command("", input: input) == CommandResult {
      exit_code: 1,
      stderr: "fastvotes: line 7: no line can begin with \"bogus\"\n",
    }
  })
}
