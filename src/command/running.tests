// Short ways to run the command, to say what it should print, and to pick rows out of its report.
import json
import server/scenarios { CommandResult }
import ../auction { RoundBids }
import ../bids { Bid }
import ../main { run_with_files }
import ../rules { Rules }

pub const example_rules: [u8] = embed "../../example/rules.json"
pub const example_bids: [u8] = embed "../../example/bids.json"
pub const example_plans: [u8] = embed "../../example/plans.json"
pub const example_report: [u8] = embed "../../example/report.txt"
pub const planned_report: [u8] = embed "../../example/planned_report.txt"
const saved_reports = embed "reports/"

// The whole report in reports/NAME.txt. A test makes its point first, and then compares the rest.
pub fn saved_report(name: Str) -> List<u8> {
  (_, report) = saved_reports.first_where(((file, _)) => file == "{name}.txt")
    else panic("each report that a test names is saved")
  copy report
}

// The command line names just the files that are given.
pub fn run_files(rules: [u8], bids: [u8]? = none, plans: [u8]? = none) -> CommandResult {
  var arguments = "rules", files: List<(Str, [u8])> = [("rules", rules)]
  if bids is some(contents) {
    arguments += " bids"
    files.push(("bids", contents))
  }

  if plans is some(contents) {
    arguments += " --plans plans"
    files.push(("plans", contents))
  }

  run_with_files(arguments, files)
}

// Each plan is in JSON, after its bidder's name. There's only a file of bids if there are rounds.
pub fn run_auction(
  rules: Rules,
  rounds: List<RoundBids> = [],
  plans: [Str]? = none,
) -> CommandResult {
  bids = json.encode(rounds)
  plans_file = plans.map(each => "\{" + each.join(", ") + "}")
  run_files(
    json.encode(rules),
    if rounds.is_empty() { none } else { bids.bytes },
    plans_file?.bytes,
  )
}

// A bidder that isn't given a list is left out of the round.
pub fn round_of(
  aster: List<Bid>? = none,
  birch: List<Bid>? = none,
  cedar: List<Bid>? = none,
  dune: List<Bid>? = none,
  elm: List<Bid>? = none,
) -> RoundBids {
  var round = RoundBids()
  for (name, bids) in [
    ("Aster", aster),
    ("Birch", birch),
    ("Cedar", cedar),
    ("Dune", dune),
    ("Elm", elm),
  ] {
    if bids is some(own) { round[name] = own }
  }

  round
}

// A run that prints this report, and exits with 0.
pub fn success(report: [u8]) -> CommandResult { CommandResult { stdout: report.utf8_lossy() } }

// A run that prints any rounds in `report`, and then stops with this code and message.
pub fn failure(exit_code: Int, message: Str, report: [u8] = []) -> CommandResult {
  CommandResult { exit_code, stdout: report.utf8_lossy(), stderr: "clock-auction: {message}\n" }
}

// Whether a run printed the rounds before this one, and then refused it for this reason.
pub fn is_refused(run: CommandResult, round: Int, reason: Str) -> Bool {
  run == failure(1, "round {round}: {reason}", run.stdout)
    and run.stdout.starts_with("Round 1\n")
    and run.stdout.contains("Round {round - 1}\n")
    and not run.stdout.contains("Round {round}\n")
}

// The rows of the last table that has this heading, with " | " between their cells.
pub fn rows_under(heading: Str, report: Str) -> List<Text> {
  tables = report.split_text("\n\n").map(text => text.lines().map(line => cells_of(line)))
  found =
    tables.last_where(lines => lines.first() is some(first) and first.has(heading)) else return []
  found[1..].map(cells => cells.join(" | "))
}

fn cells_of(line: Str) -> List<Text> {
  line.split_text("  ").filter(cell => not cell.is_blank()).map(cell => "{cell.trim()}")
}

// The part of a report that's about one round.
pub fn round_in(round: Int, report: Str) -> Str {
  (_, rest) = report.cut_text("Round {round}\n\n")
  (rest else panic("the round was played")).cut_text("Round {round + 1}\n").0
}

// The rows of one round's bids: bidder, bid, blocks accepted, and what held it back.
pub fn bids_in(round: Int, report: Str) -> List<Text> { rows_under("Bid", round_in(round, report)) }
