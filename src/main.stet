import cli
import io
import json { Json }
import system
import ./auction { Auction, RoundBids, RoundError }
import ./plans { PlanError, Plans }
import ./rehearsal { PlayedRound, Rehearsal }
import ./report
import ./rules { Rules, RulesError }

// Plays the rounds of a clock auction, and reports each one. It ends with the winners, or with the
// next round's prices if the auction is still open.
data Options {
  rules: cli.File,   // a JSON file with the regions, the bidders and the percentages
  bids: cli.File?,   // a JSON file with a list of the rounds so far
  plans: cli.File?,  // a JSON file with plans, which bid for the bidders that a round leaves out
}

Options is cli.Cli { rules as "RULES", bids as "BIDS", plans as "--plans FILE" }

// Each case holds the message for the user.
type Failure = refused(Text) | unreadable(Text)

// Unknown fields are refused, since a misspelled cap would otherwise mean no cap at all.
fn read_json<T: Json + Owned>(file: cli.File) -> T {
  claim before json.decode_strict<T>(bytes) { last io.read returned contents and bytes == contents }
  claim if succeeds {
    any json.decode_strict<T>(_) returned value { identical(result, value) }
  }

  bytes = io.read(file.path()) catch e { fail Failure.unreadable("{e}") }
  json.decode_strict<T>(bytes) catch e {
    // The error's own text would hide the bidder's name.
    place = if e.path.is_empty() { "" } else { "{e.path}: " }
    fail Failure.unreadable("{file}: {place}{e.reason}")
  }
}

fn run() {
  // The rounds that are played are those in the file of bids, and they're played in no other way.
  claim never uses Auction.play except [play_rounds]
  claim play_rounds.calls.size <= 1
  claim before play_rounds(_, rounds, _) {
    any cli.read<Options>(_, _, _, _, _) returned options {
      if options.bids is some(file) {
        any read_json<List<RoundBids>>(path) returned written {
          path == file and identical(rounds, written[..])
        }
      } else {
        rounds.is_empty()
      }
    }
  }

  claim if succeeds {
    after cli.read<Options>(_, _, _, _, _) returned _ { play_rounds returned _ }
  }

  // The outcome is that of the rehearsal that played them.
  claim before report.ending_text(reported) {
    any play_rounds(rehearsal, _, _) returned _ { identical(reported, rehearsal) }
  }

  // The help is written here, so that losing it has the same exit code as losing a report.
  options = cli.read<Options>("clock-auction", reject_repeats: true, prints_help: false) catch e {
    if e.reason is not :help { fail e }
    for line in e.help { io.write_stdout("{line}\n") }
    return
  }

  rules = read_json<Rules>(options.rules)
  rounds = if options.bids is some(file) { read_json<List<RoundBids>>(file) } else { [] }
  plans = if options.plans is some(file) { read_json<Plans>(file) } else { Plans() }
  var rehearsal = Rehearsal.new(rules, plans) catch e {
    fail Failure.refused(match e {
      RulesError(problem) => "{options.rules}: {problem}"
      PlanError(problem) => "{options.plans else panic("there are plans")}: {problem}"
    })
  }

  // Without plans, even an auction in which nobody can bid waits for its next round.
  play_rounds(edit rehearsal, rounds, plays_on: options.plans is not none) catch RoundError(e) {
    fail Failure.refused("round {rehearsal.auction.rounds_played + 1}: {e}")
  }

  io.write_stdout(report.ending_text(rehearsal))
}

// Plays and prints the written rounds, and then with `plays_on`, those that plans can play alone.
fn play_rounds(edit rehearsal: Rehearsal, rounds: [RoundBids], plays_on: Bool) {
  // Each written round is played in its turn, unchanged. Later rounds have no written bids.
  claim before Rehearsal.play(_, written) {
    if rounds.get(Rehearsal.play.calls.size) is some(bids) {
      identical(written, bids)
    } else {
      written.is_empty()
    }
  }

  claim if succeeds {
    Rehearsal.play.calls.size >= rounds.size and Rehearsal.play never failed
  }

  claim if succeeds {
    rehearsal.auction.rounds_played
      == old rehearsal.auction.rounds_played + Rehearsal.play.calls.size
  }

  // Each round that's played is printed once, before the next.
  claim before print_round(rules, played) {
    rules == old rehearsal.auction.rules
      and Rehearsal.play.calls.size == print_round.calls.size + 1
      and last Rehearsal.play returned latest
      and identical(played, latest)
  }

  claim if succeeds { print_round.calls.size == Rehearsal.play.calls.size }

  rules = rehearsal.auction.rules
  for bids in rounds { print_round(rules, rehearsal.play(bids)) }
  if plays_on { rehearsal.play_on(played => print_round(rules, played)) }
}

fn print_round(rules: Rules, played: PlayedRound) {
  claim if succeeds { io.printed() == report.round_text(rules, played).bytes }

  io.write_stdout(report.round_text(rules, played))
}

fn report_error(exit_code: u8, message: Str) -> u8 {
  io.report(exit_code, "clock-auction: {system.unquoted_line(message)}")
}

fn main() -> u8 {
  run() catch failure {
    return match failure {
      cli.Error(e) => cli.report(e)
      Failure(:refused(message)) => report_error(1, message)
      Failure(:unreadable(message)) => report_error(2, message)
      io.Error(e) => report_error(3, "the output is incomplete: {e}")
    }
  }

  0
}
