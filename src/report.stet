// Writes an auction's progress for people to read. Names only appear in tables, which make any
// control characters in them harmless.
import unicode
import ./auction { Auction, Outcome, RoundReport }
import ./book { Limit }
import ./orders { Order }
import ./rehearsal { Rehearsal }
import ./rules { Count, Rules }

// `by_plan` lists the bidders whose plans bid for them.
pub fn round_text(rules: Rules, report: RoundReport, by_plan: Set<Size> = Set()) -> Text {
  bids = section(
    ["Bidder", "Bid", "Accepted", "Held back by"],
    [:left, :left, :right],
    report.orders.map(order => [
      rules.bidders[order.move.bidder].name,
      describe_order(rules, order, by_plan.has(order.move.bidder)),
      "{order.accepted}",
      if order.obstacle is some(limit) { describe_limit(limit) } else { "" },
    ]),
  )

  regions = section(
    ["Region", "Supply", "Demand", "Price"],
    [:left, :right, :right, :right],
    List.filled_by(rules.regions.size, at => [
      rules.regions[at].name,
      "{rules.regions[at].supply}",
      "{report.demand[at]}",
      report.prices[at].with_commas(),
    ]),
  )

  bidders = section(
    ["Bidder", "Activity", "Eligibility", "Accepted demand"],
    [:left, :right, :right],
    List.filled_by(rules.bidders.size, at => [
      rules.bidders[at].name,
      "{report.accounts[at].activity}",
      "{report.accounts[at].eligibility}",
      describe_blocks(rules, report.accounts[at].held),
    ]),
  )

  "Round {report.number}\n\n{bids}{regions}{bidders}"
}

// The outcome of a closed auction, or the prices to bid at in an open one.
pub fn ending_text(auction: Auction) -> Text {
  if auction.outcome() is some(outcome) {
    rounds = auction.rounds_played.with_noun("round", "rounds")
    return "Closed after {rounds}\n\n{outcome_text(auction.rules, outcome)}"
  }

  ranges = section(
    ["Region", "Start price", "Clock price"],
    [:left, :right, :right],
    List.filled_by(auction.ranges.size, at => [
      auction.rules.regions[at].name,
      auction.ranges[at].start.with_commas(),
      auction.ranges[at].clock.with_commas(),
    ]),
  )

  "Waiting for the bids of round {auction.rounds_played + 1}\n\n{ranges}"
}

fn outcome_text(rules: Rules, outcome: Outcome) -> Text {
  winners = section(["Winner", "Pays", "Blocks"], [:left, :right], outcome.winners.map(winner => [
    rules.bidders[winner.bidder].name,
    winner.payment.with_commas(),
    describe_blocks(rules, winner.held),
  ]))

  totals = unicode.format_table(
    [
      ["Revenue", outcome.winners.sum(winner => winner.payment).with_commas()],
      ["Unsold", describe_blocks(rules, outcome.unsold)],
    ],
    [],
  )

  winners + totals
}

// The tables of how the plans did, each after a blank line, or nothing if there are no plans or the
// auction is still open.
pub fn scores_text(rehearsal: Rehearsal) -> Text {
  scores = rehearsal.scores() else return ""
  if scores.is_empty() { return "" }

  var lines: List<List<Text>> = [["Bidder", "Worth", "Gain"]]
  for score in scores {
    name = rehearsal.auction.rules.bidders[score.bidder].name
    lines.push([name, score.worth.with_commas(), score.gain.with_commas()])
  }

  "\n" + unicode.format_table(lines, [:left, :right, :right]) + wanted_text(rehearsal)
}

fn wanted_text(rehearsal: Rehearsal) -> Text {
  rows = rehearsal.wanted_but_unsold() else return ""
  if rows.is_empty() { return "" }

  rules = rehearsal.auction.rules
  var lines: List<List<Text>> = [["Bidder", "Wanted but unsold", "Value", "Price"]]
  for row in rows {
    lines.push([
      rules.bidders[row.bidder].name,
      rules.regions[row.region].name,
      row.value.with_commas(),
      row.price.with_commas(),
    ])
  }

  "\n" + unicode.format_table(lines, [:left, :left, :right, :right])
}

// A table and a blank line, or nothing if it has no rows.
fn section(take headings: List<Text>, alignments: [unicode.Align], rows: [List<Text>]) -> Text {
  if rows.is_empty() { return "" }

  var lines: List<List<Text>> = [headings]
  lines.extend(rows)
  unicode.format_table(lines, alignments) + "\n"
}

fn describe_order(rules: Rules, order: Order, is_by_plan: Bool) -> Text {
  verb = if order.move.from is none {
    "add"
  } else if order.move.to is none {
    "reduce"
  } else {
    "switch"
  }

  var text = "{verb} {order.blocks}"
  if order.move.from is some(from) { text += " from {rules.regions[from].name}" }
  if order.move.to is some(to) { text += " to {rules.regions[to].name}" }
  if order.price is some(price) { text += " at {price.with_commas()}" }
  if order.is_implied { text += " (handed in nothing)" }
  if is_by_plan { text += " (by plan)" }
  text
}

table describe_limit(limit: Limit) -> Str {
  :supply      => "no excess demand"
  :region_cap  => "the region's cap"
  :bidder_cap  => "the bidder's cap"
  :eligibility => "eligibility"
}

fn describe_blocks(rules: Rules, counts: [Count]) -> Text {
  var parts = List<Text>()
  for at, count in counts {
    if count > 0 { parts.push("{count} in {rules.regions[at].name}") }
  }

  if parts.is_empty() { "none" } else { parts.join(", ") }
}
