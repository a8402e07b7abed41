// These tests run the real main on a simulated machine.
import server/scenarios { CommandResult, run_command, write_file }
import ./bids { Bid }
import ./helpers { add, bidder, reduce, region, rules_for, switch }
import ./rules { Bidder, Count, Name, Positive, Region }

const example_rules: [u8] = embed "../example/rules.json"
const example_bids: [u8] = embed "../example/bids.json"
const example_report: [u8] = embed "../example/report.txt"
const example_plans: [u8] = embed "../example/plans.json"
const planned_report: [u8] = embed "../example/planned_report.txt"

// Runs the command once, on a machine that has just these files.
pub fn run_with_files(arguments: Str, files: [(Str, [u8])] = []) -> CommandResult {
  var ended = CommandResult {}
  scenarios.run(main, autostart: false, () => {
    for (name, contents) in files { write_file(name, contents) }
    ended = run_command(arguments)
  })

  ended
}

fn with_example(scene: fn()) {
  scenarios.run(main, autostart: false, () => {
    write_file("rules", example_rules)
    write_file("bids", example_bids)
    scene()
  })
}

fn run_bids(bids: Str) -> CommandResult {
  write_file("bids", bids)
  run_command("rules bids")
}

test "the example is played to its close" with scenarios {
  with_example(() => {
    expect run_command("rules bids") == CommandResult { stdout: example_report.utf8_lossy() }
  })
}

test "the example's plans play to its close" with scenarios {
  with_example(() => {
    write_file("plans", example_plans)
    expect run_command("rules --plans plans")
      == CommandResult { stdout: planned_report.utf8_lossy() }
  })
}

test "an open auction ends with the next round's prices" with scenarios {
  with_example(() => {
    expect run_command("rules").stdout.starts_with("Waiting for the bids of round 1\n")

    bid = `[{"type": "add", "region": "Hills", "blocks": 2}]`
    expect run_bids("[\{\"Aster\": {bid}, \"Birch\": {bid}}]").stdout.ends_with("""
      Waiting for the bids of round 2

      Region  Start price  Clock price
      Coast         1,000        1,100
      Hills           400          440


      """)
  })
}

test "help exits with 0, and a command line that can't be read with 2" with scenarios {
  with_example(() => {
    help = run_command("--help")
    expect help.exit_code == 0 and help.stderr == "" and help.stdout.ends_with("\n  -h, --help\n")
    expect run_command("") == CommandResult {
      exit_code: 2,
      stderr: "clock-auction: too few arguments for RULES [BIDS]: expected at least 1 (see --help)\n",
    }
  })
}

test "a name can't send control characters to the terminal" with scenarios {
  with_example(() => {
    hostile = `A\u001b[2J\nB`
    expect run_bids("[\{\"{hostile}\": []}]").stderr
      == `clock-auction: round 1: there's no bidder named A\x1b[2J\x0aB` + "\n"

    name = each("Aster", "Coast")
    write_file("rules", example_rules.replace(name, hostile))
    write_file("bids", example_bids.replace(name, hostile))
    played = run_command("rules bids")
    expect played.exit_code == 0 and not played.stdout.bytes.has(0x1b)
    expect played.stdout.count("\n") == example_report.utf8_lossy().count("\n")
  })
}

fn round_of(take aster: List<Bid>, take birch: List<Bid>) -> RoundBids {
  Map.of_pairs([("Aster", aster), ("Birch", birch)])
}

fn run_auction(rules: Rules, rounds: List<RoundBids>) -> CommandResult {
  write_file("rules", json.encode(rules))
  run_bids(json.encode(rounds))
}

// There's only a file of bids if there are rounds.
fn run_plans(rules: Rules, plans: Str, rounds: List<RoundBids> = []) -> CommandResult {
  write_file("rules", json.encode(rules))
  write_file("bids", json.encode(rounds))
  write_file("plans", plans)
  run_command(if rounds.is_empty() { "rules --plans plans" } else { "rules bids --plans plans" })
}

test "play only goes on by itself with --plans" with scenarios {
  with_example(() => {
    expect run_plans(
      rules_for([region("Coast", 2)], [bidder("Aster", 0), bidder("Birch", 0)]),
      `{}`,
    ).stdout.contains("Closed after 1")
    expect run_command("rules").stdout.starts_with("Waiting for the bids of round 1\n")
  })
}

test "an operator faces a planned rival round by round" with scenarios {
  rules = Rules {
    regions: [Region { name: "Coast", supply: 2, points: 1, opening_price: 1000 }],
    bidders: [Bidder { name: "Aster", eligibility: 2 }, Bidder { name: "Birch", eligibility: 2 }],
    increment_percent: 10,
    activity_percent: 80,
    seed: 1,
  }

  plans = """
    \{
      "Birch": \{"values": \{"Coast": [1500, 1150]}}
    }
    """
  rounds: List<RoundBids> = [
    Map.of_pairs([("Aster", [add("Coast", 2)])]),
    Map.of_pairs([("Aster", [])]),
  ]
  with_example(() => {
    played = run_plans(rules, plans, rounds)
    expect played.exit_code == 0 and played.stdout == """
      Round 1

      Bidder  Bid                       Accepted  Held back by
      Birch   add 2 to Coast (by plan)         2
      Aster   add 2 to Coast                   2

      Region  Supply  Demand  Price
      Coast        2       4  1,000

      Bidder  Activity  Eligibility  Accepted demand
      Aster          2            2  2 in Coast
      Birch          2            2  2 in Coast

      Round 2

      Region  Supply  Demand  Price
      Coast        2       4  1,100

      Bidder  Activity  Eligibility  Accepted demand
      Aster          2            2  2 in Coast
      Birch          2            2  2 in Coast

      Waiting for the bids of round 3

      Region  Start price  Clock price
      Coast         1,100        1,210


      """
  })
}

test "a file without any plans leaves the report as it is" with scenarios {
  with_example(() => {
    write_file("plans", `{}`)
    expect run_command("rules bids --plans plans")
      == CommandResult { stdout: example_report.utf8_lossy() }
  })
}

test "plans play to the close, and each gets a worth and a gain" with scenarios {
  rules = Rules {
    regions: [Region { name: "Coast", supply: 2, points: 1, opening_price: 1000 }],
    bidders: [
      Bidder { name: "Aster", eligibility: 2 },
      Bidder { name: "Birch", eligibility: 2 },
      Bidder { name: "Cedar", eligibility: 1 },
    ],
    increment_percent: 10,
    activity_percent: 80,
    seed: 1,
  }

  plans = """
    \{
      "Cedar": \{"values": \{"Coast": [5000]}, "budget": 1150},
      "Aster": \{"values": \{"Coast": [1500, 1200]}},
      "Birch": \{"values": \{"Coast": [1000, 1000]}}
    }
    """
  with_example(() => {
    played = run_plans(rules, plans)
    expect played.exit_code == 0 and played.stdout == """
      Round 1

      Bidder  Bid                       Accepted  Held back by
      Cedar   add 1 to Coast (by plan)         1
      Birch   add 2 to Coast (by plan)         2
      Aster   add 2 to Coast (by plan)         2

      Region  Supply  Demand  Price
      Coast        2       5  1,000

      Bidder  Activity  Eligibility  Accepted demand
      Aster          2            2  2 in Coast
      Birch          2            2  2 in Coast
      Cedar          1            1  1 in Coast

      Round 2

      Bidder  Bid                                     Accepted  Held back by
      Birch   reduce 2 from Coast at 1,000 (by plan)         2

      Region  Supply  Demand  Price
      Coast        2       3  1,100

      Bidder  Activity  Eligibility  Accepted demand
      Aster          2            2  2 in Coast
      Birch          0            0  none
      Cedar          1            1  1 in Coast

      Round 3

      Bidder  Bid                                     Accepted  Held back by
      Cedar   reduce 1 from Coast at 1,150 (by plan)         1
      Aster   reduce 1 from Coast at 1,200 (by plan)         0  no excess demand

      Region  Supply  Demand  Price
      Coast        2       2  1,150

      Bidder  Activity  Eligibility  Accepted demand
      Aster          2            2  2 in Coast
      Birch          0            0  none
      Cedar          0            0  none

      Closed after 3 rounds

      Winner   Pays  Blocks
      Aster   2,300  2 in Coast

      Revenue  2,300
      Unsold   none

      Bidder  Worth  Gain
      Aster   2,700   400
      Birch       0     0
      Cedar       0     0

      """
  })
}

test "a plan takes over from written bids, and its gain may be negative" with scenarios {
  rules = Rules {
    regions: [
      Region { name: "Coast", supply: 2, points: 1, opening_price: 1000 },
      Region { name: "Hills", supply: 2, points: 1, opening_price: 600 },
    ],
    bidders: [
      Bidder { name: "Aster", eligibility: 3 },
      Bidder { name: "Birch", eligibility: 2 },
      Bidder { name: "Cedar", eligibility: 1 },
    ],
    increment_percent: 10,
    activity_percent: 80,
    seed: 1,
  }

  plans = """
    \{
      "Aster": \{"values": \{"Coast": [1300]}},
      "Birch": \{"values": \{"Coast": [1400, 1250]}}
    }
    """
  rounds: List<RoundBids> = [
    Map.of_pairs([("Aster", [add("Coast", 1), add("Hills", 2)]), ("Cedar", [add("Coast", 1)])]),
    Map.of_pairs([("Birch", [])]),
  ]
  with_example(() => {
    played = run_plans(rules, plans, rounds)
    expect played.exit_code == 0 and played.stdout == """
      Round 1

      Bidder  Bid                       Accepted  Held back by
      Cedar   add 1 to Coast                   1
      Birch   add 2 to Coast (by plan)         2
      Aster   add 1 to Coast                   1
      Aster   add 2 to Hills                   2

      Region  Supply  Demand  Price
      Coast        2       4  1,000
      Hills        2       2    600

      Bidder  Activity  Eligibility  Accepted demand
      Aster          3            3  1 in Coast, 2 in Hills
      Birch          2            2  2 in Coast
      Cedar          1            1  1 in Coast

      Round 2

      Bidder  Bid                                               Accepted  Held back by
      Cedar   reduce 1 from Coast at 1,000 (handed in nothing)         1
      Aster   reduce 2 from Hills at 600 (by plan)                     0  no excess demand

      Region  Supply  Demand  Price
      Coast        2       3  1,100
      Hills        2       2    600

      Bidder  Activity  Eligibility  Accepted demand
      Aster          3            3  1 in Coast, 2 in Hills
      Birch          2            2  2 in Coast
      Cedar          0            0  none

      Round 3

      Bidder  Bid                                   Accepted  Held back by
      Aster   reduce 2 from Hills at 600 (by plan)         0  no excess demand

      Region  Supply  Demand  Price
      Coast        2       3  1,210
      Hills        2       2    600

      Bidder  Activity  Eligibility  Accepted demand
      Aster          3            3  1 in Coast, 2 in Hills
      Birch          2            2  2 in Coast
      Cedar          0            0  none

      Round 4

      Bidder  Bid                                     Accepted  Held back by
      Aster   reduce 2 from Hills at 600 (by plan)           0  no excess demand
      Birch   reduce 1 from Coast at 1,250 (by plan)         1
      Aster   reduce 1 from Coast at 1,300 (by plan)         0  no excess demand

      Region  Supply  Demand  Price
      Coast        2       2  1,250
      Hills        2       2    600

      Bidder  Activity  Eligibility  Accepted demand
      Aster          3            3  1 in Coast, 2 in Hills
      Birch          1            1  1 in Coast
      Cedar          0            0  none

      Closed after 4 rounds

      Winner   Pays  Blocks
      Aster   2,450  1 in Coast, 2 in Hills
      Birch   1,250  1 in Coast

      Revenue  3,700
      Unsold   none

      Bidder  Worth    Gain
      Aster   1,300  -1,150
      Birch   1,400     150

      """
  })
}

test "plans choose by surplus per point, within caps and eligibility" with scenarios {
  rules = Rules {
    regions: [
      Region { name: "Coast", supply: 1, points: 3, opening_price: 300 },
      Region { name: "Hills", supply: 3, points: 1, opening_price: 100, cap: 2 },
      Region { name: "Plain", supply: 2, points: 1, opening_price: 100 },
    ],
    bidders: [
      Bidder { name: "Aster", eligibility: 4 },
      Bidder { name: "Birch", eligibility: 3 },
      Bidder { name: "Cedar", eligibility: 4, cap: 1 },
    ],
    increment_percent: 20,
    activity_percent: 50,
    seed: 1,
  }

  plans = """
    \{
      "Aster": \{"values": \{"Coast": [480], "Hills": [170, 155, 155], "Plain": [130]}},
      "Birch": \{"values": \{"Coast": [600]}},
      "Cedar": \{"values": \{"Plain": [150, 150], "Hills": [150]}}
    }
    """
  with_example(() => {
    played = run_plans(rules, plans)
    expect played.exit_code == 0 and played.stdout == """
      Round 1

      Bidder  Bid                       Accepted  Held back by
      Cedar   add 1 to Hills (by plan)         1
      Birch   add 1 to Coast (by plan)         1
      Aster   add 1 to Coast (by plan)         1
      Aster   add 1 to Hills (by plan)         1

      Region  Supply  Demand  Price
      Coast        1       2    300
      Hills        3       2    100
      Plain        2       0    100

      Bidder  Activity  Eligibility  Accepted demand
      Aster          4            4  1 in Coast, 1 in Hills
      Birch          3            3  1 in Coast
      Cedar          1            2  1 in Hills

      Round 2

      Region  Supply  Demand  Price
      Coast        1       2    360
      Hills        3       2    100
      Plain        2       0    100

      Bidder  Activity  Eligibility  Accepted demand
      Aster          4            4  1 in Coast, 1 in Hills
      Birch          3            3  1 in Coast
      Cedar          1            2  1 in Hills

      Round 3

      Bidder  Bid                                   Accepted  Held back by
      Aster   add 1 to Hills (by plan)                     1
      Aster   add 1 to Plain (by plan)                     1
      Aster   reduce 1 from Coast at 432 (by plan)         1

      Region  Supply  Demand  Price
      Coast        1       1    432
      Hills        3       3    100
      Plain        2       1    100

      Bidder  Activity  Eligibility  Accepted demand
      Aster          3            4  2 in Hills, 1 in Plain
      Birch          3            3  1 in Coast
      Cedar          1            2  1 in Hills

      Closed after 3 rounds

      Winner  Pays  Blocks
      Aster    300  2 in Hills, 1 in Plain
      Birch    432  1 in Coast
      Cedar    100  1 in Hills

      Revenue  832
      Unsold   1 in Plain

      Bidder  Worth  Gain
      Aster     455   155
      Birch     600   168
      Cedar     150    50

      """
  })
}

test "a plan leaves room in its budget for next round's rise" with scenarios {
  rules = Rules {
    regions: [
      Region { name: "Coast", supply: 3, points: 1, opening_price: 100 },
      Region { name: "Hills", supply: 1, points: 1, opening_price: 100 },
    ],
    bidders: [Bidder { name: "Aster", eligibility: 4 }, Bidder { name: "Birch", eligibility: 3 }],
    increment_percent: 10,
    activity_percent: 50,
    seed: 1,
  }

  plans = """
    \{
      "Aster": \{"values": \{"Coast": [300, 290], "Hills": [200]}, "budget": 345},
      "Birch": \{"values": \{"Coast": [400, 125], "Hills": [400]}}
    }
    """
  with_example(() => {
    played = run_plans(rules, plans)
    expect played.exit_code == 0 and played.stdout == """
      Round 1

      Bidder  Bid                       Accepted  Held back by
      Birch   add 2 to Coast (by plan)         2
      Birch   add 1 to Hills (by plan)         1
      Aster   add 2 to Coast (by plan)         2
      Aster   add 1 to Hills (by plan)         1

      Region  Supply  Demand  Price
      Coast        3       4    100
      Hills        1       2    100

      Bidder  Activity  Eligibility  Accepted demand
      Aster          3            4  2 in Coast, 1 in Hills
      Birch          3            3  2 in Coast, 1 in Hills

      Round 2

      Bidder  Bid                                   Accepted  Held back by
      Aster   reduce 1 from Hills at 110 (by plan)         1

      Region  Supply  Demand  Price
      Coast        3       4    110
      Hills        1       1    110

      Bidder  Activity  Eligibility  Accepted demand
      Aster          2            4  2 in Coast
      Birch          3            3  2 in Coast, 1 in Hills

      Round 3

      Region  Supply  Demand  Price
      Coast        3       4    121
      Hills        1       1    110

      Bidder  Activity  Eligibility  Accepted demand
      Aster          2            4  2 in Coast
      Birch          3            3  2 in Coast, 1 in Hills

      Round 4

      Bidder  Bid                                   Accepted  Held back by
      Birch   reduce 1 from Coast at 125 (by plan)         1

      Region  Supply  Demand  Price
      Coast        3       3    125
      Hills        1       1    110

      Bidder  Activity  Eligibility  Accepted demand
      Aster          2            4  2 in Coast
      Birch          2            3  1 in Coast, 1 in Hills

      Closed after 4 rounds

      Winner  Pays  Blocks
      Aster    250  2 in Coast
      Birch    235  1 in Coast, 1 in Hills

      Revenue  485
      Unsold   none

      Bidder  Worth  Gain
      Aster     590   340
      Birch     800   565

      """
  })
}

test "a plan keeps within its budget while its reductions are held back" with scenarios {
  rules = Rules {
    regions: [
      Region { name: "Coast", supply: 1, points: 1, opening_price: 100 },
      Region { name: "Hills", supply: 2, points: 1, opening_price: 100 },
    ],
    bidders: [Bidder { name: "Aster", eligibility: 3 }, Bidder { name: "Birch", eligibility: 1 }],
    increment_percent: 10,
    activity_percent: 50,
    seed: 1,
  }

  plans = """
    \{
      "Aster": \{"values": \{"Coast": [500], "Hills": [200, 150]}, "budget": 320},
      "Birch": \{"values": \{"Coast": [400]}}
    }
    """
  with_example(() => {
    played = run_plans(rules, plans)
    expect played.exit_code == 0 and played.stdout == """
      Round 1

      Bidder  Bid                       Accepted  Held back by
      Birch   add 1 to Coast (by plan)         1
      Aster   add 1 to Coast (by plan)         1
      Aster   add 2 to Hills (by plan)         2

      Region  Supply  Demand  Price
      Coast        1       2    100
      Hills        2       2    100

      Bidder  Activity  Eligibility  Accepted demand
      Aster          3            3  1 in Coast, 2 in Hills
      Birch          1            1  1 in Coast

      Round 2

      Bidder  Bid                                   Accepted  Held back by
      Aster   reduce 1 from Hills at 105 (by plan)         0  no excess demand

      Region  Supply  Demand  Price
      Coast        1       2    110
      Hills        2       2    100

      Bidder  Activity  Eligibility  Accepted demand
      Aster          3            3  1 in Coast, 2 in Hills
      Birch          1            1  1 in Coast

      Round 3

      Bidder  Bid                                   Accepted  Held back by
      Aster   reduce 1 from Hills at 100 (by plan)         0  no excess demand
      Aster   reduce 1 from Coast at 120 (by plan)         1

      Region  Supply  Demand  Price
      Coast        1       1    120
      Hills        2       2    100

      Bidder  Activity  Eligibility  Accepted demand
      Aster          2            3  2 in Hills
      Birch          1            1  1 in Coast

      Closed after 3 rounds

      Winner  Pays  Blocks
      Aster    200  2 in Hills
      Birch    120  1 in Coast

      Revenue  320
      Unsold   none

      Bidder  Worth  Gain
      Aster     350   150
      Birch     400   280

      """
  })
}

fn stepped(name: Name, opening_price: Positive, price_step: Positive) -> Region {
  Region { name, supply: 1, points: 1, opening_price, price_step }
}

test "a second --plans is refused, even if it names the same file" with scenarios {
  with_example(() => {
    write_file(
      "rules",
      json.encode(rules_for([region("Coast", 1)], [bidder("Aster", 1), bidder("Birch", 1)])),
    )
    write_file("bids", "[\{}]")
    write_file("aster", `{"Aster": {"values": {"Coast": [200]}}}`)
    write_file("birch", `{"Birch": {"values": {"Coast": [150]}}}`)
    command = each(
      "rules bids --plans aster --plans birch",
      "rules bids --plans aster --plans aster",
      "--plans=aster rules --plans=birch",
    )
    expect run_command(command) == CommandResult {
      exit_code: 2,
      stderr: "clock-auction: --plans was given twice (see --help)\n",
    }
  })
}

fn run_tight_budget(rounds: List<RoundBids> = [], birch: Str = "") -> CommandResult {
  rules =
    rules_for([region("Coast", 1), region("Hills", 1)], [bidder("Aster", 1), bidder("Birch", 1)])
  aster = `"Aster": {"values": {"Coast": [200], "Hills": [190]}, "budget": 200}`
  run_plans(rules, "\{{aster}{birch}}", rounds)
}

test "a block is wanted but unsold if a plan's budget kept it from moving there" with scenarios {
  with_example(() => {
    played = run_tight_budget(birch: `, "Birch": {"values": {"Coast": [300]}}`)
    expect played.exit_code == 0 and played.stdout.ends_with("""
      Closed after 9 rounds

      Winner  Pays  Blocks
      Birch    200  1 in Coast

      Revenue  200
      Unsold   1 in Hills

      Bidder  Worth  Gain
      Aster       0     0
      Birch     300   100

      Bidder  Wanted but unsold  Value  Price
      Aster   Hills                190    100

      """)
  })
}

test "an open auction has no table of wanted blocks" with scenarios {
  with_example(() => {
    played = run_tight_budget([Map.of_pairs([("Birch", [add("Coast", 1)])])])
    expect played.exit_code == 0 and played.stdout.ends_with("""
      Waiting for the bids of round 2

      Region  Start price  Clock price
      Coast           100          110
      Hills           100          110


      """)
  })
}

fn coarse_coast() -> List<Region> {
  [stepped("Coast", 120, 100), region("Hills", 1)].map(it => Region { ..it, supply: 1 })
}

test "a block is wanted but unsold if a coarse step kept a plan from it" with scenarios {
  plans = """
    \{
      "Aster": \{"values": \{"Coast": [190], "Hills": [180]}},
      "Birch": \{"values": \{"Hills": [300]}}
    }
    """
  with_example(() => {
    played = run_plans(rules_for(coarse_coast(), [bidder("Aster", 1), bidder("Birch", 1)]), plans)
    expect played.exit_code == 0 and played.stdout.ends_with("""
      Closed after 8 rounds

      Winner  Pays  Blocks
      Birch    180  1 in Hills

      Revenue  180
      Unsold   1 in Coast

      Bidder  Worth  Gain
      Aster       0     0
      Birch     300   120

      Bidder  Wanted but unsold  Value  Price
      Aster   Coast                190    120

      """)
  })
}

test "a wanted block may cost just its value and the rest of the budget" with scenarios {
  rules = Rules {
    ..rules_for(coarse_coast(), [bidder("Aster", 2), bidder("Birch", 0)]),
    bidders: [Bidder { name: "Aster", eligibility: 2 }],
  }

  (budget, wanted) = each(
    (219, ""),
    (220, "\nBidder  Wanted but unsold  Value  Price\nAster   Hills                100    100\n"),
  )
  plans = "\{\"Aster\": \{\"values\": \{\"Coast\": [300], \"Hills\": [100]}, \"budget\": {budget}}}"
  with_example(() => {
    played = run_plans(rules, plans)
    expect played.exit_code == 0
      and played.stdout.ends_with(
        """
          Closed after 1 round

          Winner  Pays  Blocks
          Aster    120  1 in Coast

          Revenue  120
          Unsold   1 in Hills

          Bidder  Worth  Gain
          Aster     300   180

          """
          + wanted
      )
  })
}

test "a wanted block fits both caps and the opening eligibility, after written bids too"
    with scenarios {
  rules = Rules {
    regions: [
      Region { ..region("Coast", 9), opening_price: 1000 },
      Region { ..region("Hills", 4), cap: 1 },
      Region { ..region("City", 2, points: 3), opening_price: 500 },
      region("Lakes", 1),
    ],
    bidders: [
      Bidder { name: "Aster", eligibility: 5 },
      Bidder { name: "Birch", eligibility: 9, cap: 1 },
      Bidder { name: "Cedar", eligibility: 2 },
      Bidder { name: "Dune", eligibility: 4 },
      Bidder { name: "Elm", eligibility: 2 },
    ],
    increment_percent: 10,
    activity_percent: 80,
  }

  var first = round_of([add("Coast", 1), add("Hills", 1)], [add("Coast", 1)])
  first["Cedar"] = []
  first["Dune"] = [add("Lakes", 1)]
  others = `"Hills": [300, 200], "City": [800], "Lakes": [400]`
  plans = """
    \{
      "Cedar": \{"values": \{"Coast": [999], {others}}},
      "Birch": \{"values": \{"Coast": [3000, 2000, 1500], {others}}},
      "Aster": \{"values": \{"Coast": [3000, 2000, 1500], {others}}}
    }
    """
  with_example(() => {
    played = run_plans(rules, plans, [first])
    expect played.exit_code == 0 and played.stdout.ends_with("""
      Closed after 1 round

      Winner   Pays  Blocks
      Aster   1,100  1 in Coast, 1 in Hills
      Birch   1,000  1 in Coast
      Dune      100  1 in Lakes

      Revenue  2,200
      Unsold   7 in Coast, 3 in Hills, 2 in City

      Bidder  Worth   Gain
      Aster   3,300  2,200
      Birch   3,000  2,000
      Cedar       0      0

      Bidder  Wanted but unsold  Value  Price
      Aster   Coast              2,000  1,000
      Aster   City                 800    500
      Cedar   Hills                300    100

      """)
  })
}

test "an empty list takes a bidder past its plan's budget" with scenarios {
  plans = """
    \{
      "Aster": \{"values": \{"Coast": [100]}, "budget": 100},
      "Birch": \{"values": \{"Coast": [108]}}
    }
    """
  with_example(() => {
    rules = rules_for([region("Coast", 1)], [bidder("Aster", 1), bidder("Birch", 1)])
    played = run_plans(rules, plans, [RoundBids(), Map.of_pairs([("Aster", [])])])
    expect played.exit_code == 0 and played.stdout.ends_with("""
      Round 2

      Bidder  Bid                                   Accepted  Held back by
      Birch   reduce 1 from Coast at 108 (by plan)         1

      Region  Supply  Demand  Price
      Coast        1       1    108

      Bidder  Activity  Eligibility  Accepted demand
      Aster          1            1  1 in Coast
      Birch          0            0  none

      Closed after 2 rounds

      Winner  Pays  Blocks
      Aster    108  1 in Coast

      Revenue  108
      Unsold   none

      Bidder  Worth  Gain
      Aster     100    -8
      Birch       0     0

      """)
  })
}
