// The command's input, options and exit codes. Each other rule is tested beside its own module.
import server/scenarios { CommandResult, run_command, write_file }
import ./command { with_tool }
import ./worlds { collision, two_coasts }

test "a scenario comes from a file or from standard input" with scenarios {
  with_tool(() => {
    write_file("coasts", two_coasts + collision)
    result = run_command("coasts")
    expect result.exit_code == 0 and result.stdout.contains("Slot 1: #2 wins in the fast round")
    expect run_command("", input: two_coasts + collision) == result
  })
}

test "the report says which settings it used" with scenarios {
  input = two_coasts + "quorums fast 4 classic 3"
  with_tool(() => {
    output = run_command("--recovery coordinated", input: input).stdout
    expect output.starts_with("""
      With 4 voters, a fast quorum is 4 and a classic quorum is 3.
      The coordinator is in hub, and uses coordinated recovery.
      Clients time out after 81.0ms.
      """)
    expect output.contains("with 1,000 proposals at random times")
  })
}

test "recovery can be coordinated" with scenarios {
  with_tool(() => {
    expect run_command("--recovery coordinated", input: two_coasts + collision).stdout
      .contains("At 40.0ms the coordinator picks #1")
  })
}

test "the seed picks the schedule's jitter, with a leader and without" with scenarios {
  input = two_coasts + "jitter 20ms\npropose 0ms ann tea"
  with_tool(() => {
    rows = [7, 8].map(seed => {
      output = run_command("--samples 1 --seed {seed}", input: input).stdout
      row = output.lines().first_where(line => line.contains("#1 from")) else panic("#1 has a row")
      row.words().map(word => "{word}")
    })

    (fast, leader) = (5, 6)
    expect rows[0][fast] != rows[1][fast] and rows[0][leader] != rows[1][leader]
  })
}

test "the report depends on the seed alone" with scenarios {
  input = two_coasts + collision + "jitter 20ms\nloss 10%"
  with_tool(() => {
    first = run_command("--seed 7", input: input)
    expect run_command("--seed 7", input: input) == first
    expect run_command("--seed 8", input: input) != first
  })
}

test "each failure has its exit code, and prints no report" with scenarios {
  with_tool(() => {
    expect run_command("", input: two_coasts + "quorums fast 3 classic 2") == CommandResult {
      exit_code: 1,
      stderr: "fastvotes: quorums of fast 3 and classic 2 are refused for 4 voters: "
        + "two fast quorums and a classic quorum might share no voter\n",
    }

    write_file("binary", [0xff])
    expect run_command("binary")
      == CommandResult { exit_code: 1, stderr: "fastvotes: the scenario isn't UTF-8\n" }
    expect run_command("x")
      == CommandResult { exit_code: 2, stderr: "fastvotes: \"x\": no such file or folder\n" }
    expect run_command("--recovery never", input: two_coasts + collision).exit_code == 2
  })
}
