// These tests run the real main on a simulated machine. This file has the examples, the command
// line and the terminal. The rest are in command/, with a file for each subject, and the helpers
// that they share in command/running.tests.
import server/scenarios { CommandResult, run_command, write_file }
import ./command/running {
  example_bids, example_plans, example_report, example_rules, failure, planned_report, run_files,
  success,
}
import ./helpers { bidder, region, rules_for }

// Runs the command once, on a machine that has just these files.
pub fn run_with_files(arguments: Str, files: [(Str, [u8])] = []) -> CommandResult {
  var ended = CommandResult {}
  scenarios.run(main, autostart: false, () => {
    for (name, contents) in files { write_file(name, contents) }
    ended = run_command(arguments)
  })

  ended
}

test "the example is played to its close" with scenarios {
  expect run_files(example_rules, example_bids) == success(example_report)
}

test "the example's plans play to its close" with scenarios {
  expect run_files(example_rules, plans: example_plans) == success(planned_report)
}

test "an open auction ends with the next round's prices" with scenarios {
  expect run_files(example_rules).stdout.starts_with("Waiting for the bids of round 1\n")

  bid = `[{"type": "add", "region": "Hills", "blocks": 2}]`
  expect run_files(example_rules, "[\{\"Aster\": {bid}, \"Birch\": {bid}}]").stdout.ends_with("""
    Waiting for the bids of round 2

    Region  Start price  Clock price
    Coast         1,000        1,100
    Hills           400          440


    """)
}

test "help exits with 0, and a command line that can't be read with 2" with scenarios {
  help = run_with_files("--help")
  expect help.exit_code == 0 and help.stderr == "" and help.stdout.ends_with("\n  -h, --help\n")
  expect run_with_files("")
    == failure(2, "too few arguments for RULES [BIDS]: expected at least 1 (see --help)")
}

test "a second --plans is refused, even if it names the same file" with scenarios {
  arguments = each(
    "rules bids --plans aster --plans birch",
    "rules bids --plans aster --plans aster",
    "--plans=aster rules --plans=birch",
  )

  rules = json.encode(rules_for([region("Coast", 1)], [bidder("Aster", 1), bidder("Birch", 1)]))
  expect run_with_files(arguments, [
    ("rules", rules),
    ("bids", `[{}]`),
    ("aster", `{"Aster": {"values": {"Coast": [200]}}}`),
    ("birch", `{"Birch": {"values": {"Coast": [150]}}}`),
  ]) == failure(2, "--plans was given twice (see --help)")
}

test "a name can't send control characters to the terminal" with scenarios {
  hostile = `A\u001b[2J\nB`
  expect run_files(example_rules, "[\{\"{hostile}\": []}]")
    == failure(1, `round 1: there's no bidder named A\x1b[2J\x0aB`)

  name = each("Aster", "Coast")
  played = run_files(example_rules.replace(name, hostile), example_bids.replace(name, hostile))
  expect played.exit_code == 0 and not played.stdout.bytes.has(0x1b)
  expect played.stdout.count("\n") == example_report.utf8_lossy().count("\n")
}
