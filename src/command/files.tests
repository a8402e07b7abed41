// Files that can't be read, which end the command with exit code 2.
import server/scenarios
import ../helpers { bidder, region, rules_for }
import ../main { run_with_files }
import ./running { example_rules, failure, run_auction, run_files }

test "a file that can't be read exits with 2, and says where" with scenarios {
  expect run_with_files("missing") == failure(2, `"missing": no such file or folder`)
  expect run_files(example_rules, `[{"Aster": [], "Aster": []}]`)
    == failure(2, "bids: [0].Aster: appears twice")
}

test "a misspelled cap can't be read" with scenarios {
  unread = run_files(example_rules.replace(`"cap"`, `"caps"`))
  expect unread.exit_code == 2 and unread.stdout == "" and unread.stderr.contains("caps")
}

test "rules with a field that's missing or out of range can't be read" with scenarios {
  (text, edited, message) = each(
    (`"Birch"`, `" "`, "bidders[1].name: can't be blank"),
    (`"supply": 4, `, "", "regions[0].supply: is needed"),
    (`"supply": 4`, `"supply": 0`, "regions[0].supply: must be at least 1"),
    (`"points": 2`, `"points": 0`, "regions[0].points: must be at least 1"),
    (`"opening_price": 400`, `"opening_price": 0`, "regions[1].opening_price: must be at least 1"),
    (`, "eligibility": 6`, "", "bidders[2].eligibility: is needed"),
    (`"cap": 4`, `"cap": -1`, "bidders[1].cap: must be at least 0"),
    (`"increment_percent": 10`, `"increment_percent": 0`, "increment_percent: must be at least 1"),
    (`"activity_percent": 80`, `"activity_percent": 0`, "activity_percent: must be 1 to 100"),
    (`"activity_percent": 80`, `"activity_percent": 101`, "activity_percent: must be 1 to 100"),
  )

  expect run_files(example_rules.replace(text, edited)) == failure(2, "rules: {message}")
}

test "a step that isn't a positive whole number can't be read" with scenarios {
  (step, message) = each(
    ("0", "must be at least 1"),
    ("-50", "must be at least 1"),
    ("2.5", "must be a whole number"),
    (`"50"`, "must be a whole number"),
    ("null", "is null"),
  )

  rules = example_rules.replace(`"opening_price"`, `"price_step": ` + step + `, "opening_price"`)
  expect run_files(rules) == failure(2, "rules: regions[0].price_step: {message}")
}

test "a bid with a field that's missing or out of range can't be read" with scenarios {
  (bid, message) = each(
    (`{"type": "add", "region": "Coast"}`, "blocks: is needed"),
    (`{"type": "add", "region": "Coast", "blocks": 0}`, "blocks: must be at least 1"),
    (`{"type": "add", "region": "Coast", "blocks": 1.5}`, "blocks: must be a whole number"),
    (
      `{"type": "add", "region": "Coast", "blocks": 1, "price": 1000}`,
      "price: line 1: the name at column 61 isn't allowed here",
    ),
    (`{"type": "reduce", "region": "Coast", "blocks": 1}`, "price: is needed"),
    (`{"type": "switch", "from": "Coast", "to": "Hills", "blocks": 1}`, "price: is needed"),
  )

  expect run_files(example_rules, "[\{\"Aster\": [{bid}]}]")
    == failure(2, "bids: [0].Aster[0].{message}")
}

test "plans are read as strictly as the other files" with scenarios {
  (plan, message) = each(
    (`{"budget": 5}`, ".values: is needed"),
    (`{"values": {"Coast": [5, 0]}}`, ".values.Coast[1]: must be at least 1"),
    (`{"values": {"Coast": [1.5]}}`, ".values.Coast[0]: must be a whole number"),
    (`{"values": {"Coast": [5], "Coast": [4]}}`, ".values.Coast: appears twice"),
    (`{"values": {}, "budget": 0}`, ".budget: must be at least 1"),
    (
      `{"values": {}, "budgets": 5}`,
      ".budgets: line 1: budgets isn't allowed here. Did you mean budget?",
    ),
    (`{"values": {}}, "Aster": {"values": {}}`, ": appears twice"),
  )

  rules = rules_for([region("Coast", 2)], [bidder("Aster", 2), bidder("Birch", 2)])
  expect run_auction(rules, plans: ["\"Aster\": {plan}"]) == failure(2, "plans: Aster{message}")
}
