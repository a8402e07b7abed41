import cli
import io
import json { Json }
import system
import ./auction { RoundBids, RoundError }
import ./plans { PlanError, Plans }
import ./rehearsal { PlayedRound, Rehearsal }
import ./report
import ./rules { Rules, RulesError }

// Plays the rounds of a clock auction, and reports each one. It ends with the winners, or with the
// next round's prices if the auction is still open.
data Options {
  rules: cli.File,   // a JSON file with the regions, the bidders and the percentages
  bids: cli.File?,   // a JSON file with a list of the rounds so far
  plans: cli.File?,  // a JSON file with plans, which bid for the bidders that a round leaves out
}

Options is cli.Cli { rules as "RULES", bids as "BIDS", plans as "--plans FILE" }

// Each case holds the message for the user.
type Failure = refused(Text) | unreadable(Text)

// Unknown fields are refused, since a misspelled cap would otherwise mean no cap at all.
fn read_json<T: Json + Owned>(file: cli.File) -> T {
  bytes = io.read(file.path()) catch e { fail Failure.unreadable("{e}") }
  json.decode_strict<T>(bytes) catch e {
    // The error's own text would hide the bidder's name.
    place = if e.path.is_empty() { "" } else { "{e.path}: " }
    fail Failure.unreadable("{file}: {place}{e.reason}")
  }
}

fn run() {
  // The help is written here, so that losing it has the same exit code as losing a report.
  options = cli.read<Options>("clock-auction", reject_repeats: true, prints_help: false) catch e {
    if e.reason is not :help { fail e }
    for line in e.help { io.write_stdout("{line}\n") }
    return
  }

  rules = read_json<Rules>(options.rules)
  rounds = if options.bids is some(file) { read_json<List<RoundBids>>(file) } else { [] }
  plans = if options.plans is some(file) { read_json<Plans>(file) } else { Plans() }
  var rehearsal = Rehearsal.new(rules, plans) catch e {
    fail Failure.refused(match e {
      RulesError(problem) => "{options.rules}: {problem}"
      PlanError(problem) => "{options.plans else panic("there are plans")}: {problem}"
    })
  }

  {
    for bids in rounds { print_round(rules, rehearsal.play(bids)) }

    // Without plans, even an auction in which nobody can bid waits for its next round.
    if options.plans is not none { rehearsal.play_on(played => print_round(rules, played)) }
  } catch RoundError(e) {
    fail Failure.refused("round {rehearsal.auction.rounds_played + 1}: {e}")
  }

  io.write_stdout(report.ending_text(rehearsal.auction) + report.scores_text(rehearsal))
}

fn print_round(rules: Rules, played: PlayedRound) {
  io.write_stdout(report.round_text(rules, played.report, played.by_plan))
}

fn report_error(exit_code: u8, message: Str) -> u8 {
  io.report(exit_code, "clock-auction: {system.unquoted_line(message)}")
}

fn main() -> u8 {
  run() catch failure {
    return match failure {
      cli.Error(e) => cli.report(e)
      Failure(:refused(message)) => report_error(1, message)
      Failure(:unreadable(message)) => report_error(2, message)
      io.Error(e) => report_error(3, "the output is incomplete: {e}")
    }
  }

  0
}
