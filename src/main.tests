// These tests run the real main on a simulated machine.
import server/scenarios { CommandResult, run_command, write_file }
import ./helpers { add, bidder, reduce, region, rules_for, switch }

const example_rules: [u8] = embed "../example/rules.json"
const example_bids: [u8] = embed "../example/bids.json"
const example_report: [u8] = embed "../example/report.txt"
const example_plans: [u8] = embed "../example/plans.json"
const planned_report: [u8] = embed "../example/planned_report.txt"

// Runs the command once, on a machine that has just these files.
pub fn run_with_files(arguments: Str, files: [(Str, [u8])] = []) -> CommandResult {
  var ended = CommandResult {}
  scenarios.run(main, autostart: false, () => {
    for (name, contents) in files { write_file(name, contents) }
    ended = run_command(arguments)
  })

  ended
}

fn with_example(scene: fn()) {
  scenarios.run(main, autostart: false, () => {
    write_file("rules", example_rules)
    write_file("bids", example_bids)
    scene()
  })
}

fn run_bids(bids: Str) -> CommandResult {
  write_file("bids", bids)
  run_command("rules bids")
}

test "the example is played to its close" with scenarios {
  with_example(() => {
    expect run_command("rules bids") == CommandResult { stdout: example_report.utf8_lossy() }
  })
}

test "the example's plans play to its close" with scenarios {
  with_example(() => {
    write_file("plans", example_plans)
    expect run_command("rules --plans plans")
      == CommandResult { stdout: planned_report.utf8_lossy() }
  })
}

test "an open auction ends with the next round's prices" with scenarios {
  with_example(() => {
    expect run_command("rules").stdout.starts_with("Waiting for the bids of round 1\n")

    bid = `[{"type": "add", "region": "Hills", "blocks": 2}]`
    expect run_bids("[\{\"Aster\": {bid}, \"Birch\": {bid}}]").stdout.ends_with("""
      Waiting for the bids of round 2

      Region  Start price  Clock price
      Coast         1,000        1,100
      Hills           400          440


      """)
  })
}

test "help exits with 0, and a command line that can't be read with 2" with scenarios {
  with_example(() => {
    help = run_command("--help")
    expect help.exit_code == 0 and help.stderr == "" and help.stdout.ends_with("\n  -h, --help\n")
    expect run_command("") == CommandResult {
      exit_code: 2,
      stderr: "clock-auction: too few arguments for RULES [BIDS]: expected at least 1 (see --help)\n",
    }
  })
}

test "a name can't send control characters to the terminal" with scenarios {
  with_example(() => {
    hostile = `A\u001b[2J\nB`
    expect run_bids("[\{\"{hostile}\": []}]").stderr
      == `clock-auction: round 1: there's no bidder named A\x1b[2J\x0aB` + "\n"

    name = each("Aster", "Coast")
    write_file("rules", example_rules.replace(name, hostile))
    write_file("bids", example_bids.replace(name, hostile))
    played = run_command("rules bids")
    expect played.exit_code == 0 and not played.stdout.bytes.has(0x1b)
    expect played.stdout.count("\n") == example_report.utf8_lossy().count("\n")
  })
}

test "a second --plans is refused, even if it names the same file" with scenarios {
  with_example(() => {
    write_file(
      "rules",
      json.encode(rules_for([region("Coast", 1)], [bidder("Aster", 1), bidder("Birch", 1)])),
    )
    write_file("bids", "[\{}]")
    write_file("aster", `{"Aster": {"values": {"Coast": [200]}}}`)
    write_file("birch", `{"Birch": {"values": {"Coast": [150]}}}`)
    command = each(
      "rules bids --plans aster --plans birch",
      "rules bids --plans aster --plans aster",
      "--plans=aster rules --plans=birch",
    )
    expect run_command(command) == CommandResult {
      exit_code: 2,
      stderr: "clock-auction: --plans was given twice (see --help)\n",
    }
  })
}
