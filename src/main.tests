// These tests run the real main on a simulated machine.
import server/scenarios { CommandResult, run_command, write_file }

const example_rules: [u8] = embed "../example/rules.json"
const example_bids: [u8] = embed "../example/bids.json"
const example_report: [u8] = embed "../example/report.txt"

fn with_example(scene: fn()) {
  scenarios.run(main, autostart: false, () => {
    write_file("rules", example_rules)
    write_file("bids", example_bids)
    scene()
  })
}

fn run_bids(bids: Str) -> CommandResult {
  write_file("bids", bids)
  run_command("rules bids")
}

test "the example is played to its close" with scenarios {
  with_example(() => {
    expect run_command("rules bids") == CommandResult { stdout: example_report.utf8_lossy() }
  })
}

test "an open auction ends with the next round's prices" with scenarios {
  with_example(() => {
    expect run_command("rules").stdout.starts_with("Waiting for the bids of round 1\n")

    bid = `[{"type": "add", "region": "Hills", "blocks": 2}]`
    expect run_bids("[\{\"Aster\": {bid}, \"Birch\": {bid}}]").stdout.ends_with("""
      Waiting for the bids of round 2

      Region  Start price  Clock price
      Coast         1,000        1,100
      Hills           400          440


      """)
  })
}

// Neither reduction is accepted, so Aster's points and Birch's cap stay full.
test "a bid that's held back is shown with the limit that holds it" with scenarios {
  with_example(() => {
    write_file(
      "rules",
      """
        \{
          "increment_percent": 10,
          "activity_percent": 50,
          "regions": [
            \{"name": "Coast", "supply": 2, "points": 1, "opening_price": 100},
            \{"name": "Hills", "supply": 1, "points": 1, "opening_price": 100}
          ],
          "bidders": [
            \{"name": "Aster", "eligibility": 1},
            \{"name": "Birch", "eligibility": 2, "cap": 1},
            \{"name": "Cedar", "eligibility": 1},
            \{"name": "Dogwood", "eligibility": 1}
          ]
        }
        """,
    )

    coast = `{"type": "add", "region": "Coast", "blocks": 1}`
    hills = `{"type": "add", "region": "Hills", "blocks": 1}`
    leave = `{"type": "reduce", "region": "Coast", "blocks": 1, "price": 105}`
    output = run_bids("""
      [
        \{"Aster": [{coast}], "Birch": [{coast}], "Cedar": [{hills}], "Dogwood": [{hills}]},
        \{"Aster": [{leave}, {hills}], "Birch": [{leave}, {hills}], "Cedar": [], "Dogwood": []}
      ]
      """).stdout

    row = each(
      "Bidder  Bid                         Accepted  Held back by",
      "Aster   add 1 to Hills                     0  eligibility",
      "Birch   add 1 to Hills                     0  the bidder's cap",
      "Aster   reduce 1 from Coast at 105         0  no excess demand",
    )
    expect output.contains("\n{row}\n")
  })
}

test "a refused round exits with 1, after the rounds before it" with scenarios {
  with_example(() => {
    expect run_bids(`[{"Aster": [{"type": "add", "region": "Coast", "blocks": 4}]}]`)
      == CommandResult {
        exit_code: 1,
        stderr: "clock-auction: round 1: Aster: it asks for more in Coast than the 3 that one bidder may hold\n",
      }

    late = run_bids(`[{}, {}]`)
    expect late.exit_code == 1 and late.stdout.starts_with("Round 1\n")
    expect late.stderr == "clock-auction: round 2: the auction has already closed\n"
  })
}

test "refused rules exit with 1" with scenarios {
  with_example(() => {
    write_file("rules", example_rules.replace("Birch", "Aster"))
    expect run_command("rules") == CommandResult {
      exit_code: 1,
      stderr: "clock-auction: rules: two bidders are named Aster\n",
    }
  })
}

test "a file that can't be read exits with 2, and says where" with scenarios {
  with_example(() => {
    expect run_command("missing").exit_code == 2
    expect run_bids(`[{"Aster": [], "Aster": []}]`)
      == CommandResult { exit_code: 2, stderr: "clock-auction: bids: [0].Aster: appears twice\n" }
    expect run_bids(`[{"Aster": [{"type": "add", "region": "Coast", "blocks": 1.5}]}]`).stderr
      == "clock-auction: bids: [0].Aster[0].blocks: must be a whole number\n"
  })
}

test "a misspelled cap is refused" with scenarios {
  with_example(() => {
    write_file("rules", example_rules.replace(`"cap"`, `"caps"`))
    expect run_command("rules").exit_code == 2
  })
}
