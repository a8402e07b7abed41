// These tests run the real main on a simulated machine.
import server/scenarios { CommandResult, run_command, write_file }
import ./bids { Bid }
import ./helpers { add, bidder, reduce, region, rules_for, switch }
import ./rules { Bidder, Count, Name, Positive, Region }

const example_rules: [u8] = embed "../example/rules.json"
const example_bids: [u8] = embed "../example/bids.json"
const example_report: [u8] = embed "../example/report.txt"
const example_plans: [u8] = embed "../example/plans.json"
const planned_report: [u8] = embed "../example/planned_report.txt"

// Runs the command once, on a machine that has just these files.
pub fn run_with_files(arguments: Str, files: [(Str, [u8])] = []) -> CommandResult {
  var ended = CommandResult {}
  scenarios.run(main, autostart: false, () => {
    for (name, contents) in files { write_file(name, contents) }
    ended = run_command(arguments)
  })

  ended
}

fn with_example(scene: fn()) {
  scenarios.run(main, autostart: false, () => {
    write_file("rules", example_rules)
    write_file("bids", example_bids)
    scene()
  })
}

fn run_bids(bids: Str) -> CommandResult {
  write_file("bids", bids)
  run_command("rules bids")
}

test "the example is played to its close" with scenarios {
  with_example(() => {
    expect run_command("rules bids") == CommandResult { stdout: example_report.utf8_lossy() }
  })
}

test "the example's plans play to its close" with scenarios {
  with_example(() => {
    write_file("plans", example_plans)
    expect run_command("rules --plans plans")
      == CommandResult { stdout: planned_report.utf8_lossy() }
  })
}

test "an open auction ends with the next round's prices" with scenarios {
  with_example(() => {
    expect run_command("rules").stdout.starts_with("Waiting for the bids of round 1\n")

    bid = `[{"type": "add", "region": "Hills", "blocks": 2}]`
    expect run_bids("[\{\"Aster\": {bid}, \"Birch\": {bid}}]").stdout.ends_with("""
      Waiting for the bids of round 2

      Region  Start price  Clock price
      Coast         1,000        1,100
      Hills           400          440


      """)
  })
}

test "help exits with 0, and a command line that can't be read with 2" with scenarios {
  with_example(() => {
    help = run_command("--help")
    expect help.exit_code == 0 and help.stderr == "" and help.stdout.ends_with("\n  -h, --help\n")
    expect run_command("") == CommandResult {
      exit_code: 2,
      stderr: "clock-auction: too few arguments for RULES [BIDS]: expected at least 1 (see --help)\n",
    }
  })
}

test "a name can't send control characters to the terminal" with scenarios {
  with_example(() => {
    hostile = `A\u001b[2J\nB`
    expect run_bids("[\{\"{hostile}\": []}]").stderr
      == `clock-auction: round 1: there's no bidder named A\x1b[2J\x0aB` + "\n"

    name = each("Aster", "Coast")
    write_file("rules", example_rules.replace(name, hostile))
    write_file("bids", example_bids.replace(name, hostile))
    played = run_command("rules bids")
    expect played.exit_code == 0 and not played.stdout.bytes.has(0x1b)
    expect played.stdout.count("\n") == example_report.utf8_lossy().count("\n")
  })
}

fn round_of(take aster: List<Bid>, take birch: List<Bid>) -> RoundBids {
  Map.of_pairs([("Aster", aster), ("Birch", birch)])
}

fn run_auction(rules: Rules, rounds: List<RoundBids>) -> CommandResult {
  write_file("rules", json.encode(rules))
  run_bids(json.encode(rounds))
}

// There's only a file of bids if there are rounds.
fn run_plans(rules: Rules, plans: Str, rounds: List<RoundBids> = []) -> CommandResult {
  write_file("rules", json.encode(rules))
  write_file("bids", json.encode(rounds))
  write_file("plans", plans)
  run_command(if rounds.is_empty() { "rules --plans plans" } else { "rules bids --plans plans" })
}

fn stepped(name: Name, opening_price: Positive, price_step: Positive) -> Region {
  Region { name, supply: 1, points: 1, opening_price, price_step }
}

test "a second --plans is refused, even if it names the same file" with scenarios {
  with_example(() => {
    write_file(
      "rules",
      json.encode(rules_for([region("Coast", 1)], [bidder("Aster", 1), bidder("Birch", 1)])),
    )
    write_file("bids", "[\{}]")
    write_file("aster", `{"Aster": {"values": {"Coast": [200]}}}`)
    write_file("birch", `{"Birch": {"values": {"Coast": [150]}}}`)
    command = each(
      "rules bids --plans aster --plans birch",
      "rules bids --plans aster --plans aster",
      "--plans=aster rules --plans=birch",
    )
    expect run_command(command) == CommandResult {
      exit_code: 2,
      stderr: "clock-auction: --plans was given twice (see --help)\n",
    }
  })
}

fn run_tight_budget(rounds: List<RoundBids> = [], birch: Str = "") -> CommandResult {
  rules =
    rules_for([region("Coast", 1), region("Hills", 1)], [bidder("Aster", 1), bidder("Birch", 1)])
  aster = `"Aster": {"values": {"Coast": [200], "Hills": [190]}, "budget": 200}`
  run_plans(rules, "\{{aster}{birch}}", rounds)
}

test "a block is wanted but unsold if a plan's budget kept it from moving there" with scenarios {
  with_example(() => {
    played = run_tight_budget(birch: `, "Birch": {"values": {"Coast": [300]}}`)
    expect played.exit_code == 0 and played.stdout.ends_with("""
      Closed after 9 rounds

      Winner  Pays  Blocks
      Birch    200  1 in Coast

      Revenue  200
      Unsold   1 in Hills

      Bidder  Worth  Gain
      Aster       0     0
      Birch     300   100

      Bidder  Wanted but unsold  Value  Price
      Aster   Hills                190    100

      """)
  })
}

test "an open auction has no table of wanted blocks" with scenarios {
  with_example(() => {
    played = run_tight_budget([Map.of_pairs([("Birch", [add("Coast", 1)])])])
    expect played.exit_code == 0 and played.stdout.ends_with("""
      Waiting for the bids of round 2

      Region  Start price  Clock price
      Coast           100          110
      Hills           100          110


      """)
  })
}

fn coarse_coast() -> List<Region> {
  [stepped("Coast", 120, 100), region("Hills", 1)].map(it => Region { ..it, supply: 1 })
}

test "a block is wanted but unsold if a coarse step kept a plan from it" with scenarios {
  plans = """
    \{
      "Aster": \{"values": \{"Coast": [190], "Hills": [180]}},
      "Birch": \{"values": \{"Hills": [300]}}
    }
    """
  with_example(() => {
    played = run_plans(rules_for(coarse_coast(), [bidder("Aster", 1), bidder("Birch", 1)]), plans)
    expect played.exit_code == 0 and played.stdout.ends_with("""
      Closed after 8 rounds

      Winner  Pays  Blocks
      Birch    180  1 in Hills

      Revenue  180
      Unsold   1 in Coast

      Bidder  Worth  Gain
      Aster       0     0
      Birch     300   120

      Bidder  Wanted but unsold  Value  Price
      Aster   Coast                190    120

      """)
  })
}

test "a wanted block may cost just its value and the rest of the budget" with scenarios {
  rules = Rules {
    ..rules_for(coarse_coast(), [bidder("Aster", 2), bidder("Birch", 0)]),
    bidders: [Bidder { name: "Aster", eligibility: 2 }],
  }

  (budget, wanted) = each(
    (219, ""),
    (220, "\nBidder  Wanted but unsold  Value  Price\nAster   Hills                100    100\n"),
  )
  plans = "\{\"Aster\": \{\"values\": \{\"Coast\": [300], \"Hills\": [100]}, \"budget\": {budget}}}"
  with_example(() => {
    played = run_plans(rules, plans)
    expect played.exit_code == 0
      and played.stdout.ends_with(
        """
          Closed after 1 round

          Winner  Pays  Blocks
          Aster    120  1 in Coast

          Revenue  120
          Unsold   1 in Hills

          Bidder  Worth  Gain
          Aster     300   180

          """
          + wanted
      )
  })
}

test "a wanted block fits both caps and the opening eligibility, after written bids too"
    with scenarios {
  rules = Rules {
    regions: [
      Region { ..region("Coast", 9), opening_price: 1000 },
      Region { ..region("Hills", 4), cap: 1 },
      Region { ..region("City", 2, points: 3), opening_price: 500 },
      region("Lakes", 1),
    ],
    bidders: [
      Bidder { name: "Aster", eligibility: 5 },
      Bidder { name: "Birch", eligibility: 9, cap: 1 },
      Bidder { name: "Cedar", eligibility: 2 },
      Bidder { name: "Dune", eligibility: 4 },
      Bidder { name: "Elm", eligibility: 2 },
    ],
    increment_percent: 10,
    activity_percent: 80,
  }

  var first = round_of([add("Coast", 1), add("Hills", 1)], [add("Coast", 1)])
  first["Cedar"] = []
  first["Dune"] = [add("Lakes", 1)]
  others = `"Hills": [300, 200], "City": [800], "Lakes": [400]`
  plans = """
    \{
      "Cedar": \{"values": \{"Coast": [999], {others}}},
      "Birch": \{"values": \{"Coast": [3000, 2000, 1500], {others}}},
      "Aster": \{"values": \{"Coast": [3000, 2000, 1500], {others}}}
    }
    """
  with_example(() => {
    played = run_plans(rules, plans, [first])
    expect played.exit_code == 0 and played.stdout.ends_with("""
      Closed after 1 round

      Winner   Pays  Blocks
      Aster   1,100  1 in Coast, 1 in Hills
      Birch   1,000  1 in Coast
      Dune      100  1 in Lakes

      Revenue  2,200
      Unsold   7 in Coast, 3 in Hills, 2 in City

      Bidder  Worth   Gain
      Aster   3,300  2,200
      Birch   3,000  2,000
      Cedar       0      0

      Bidder  Wanted but unsold  Value  Price
      Aster   Coast              2,000  1,000
      Aster   City                 800    500
      Cedar   Hills                300    100

      """)
  })
}
