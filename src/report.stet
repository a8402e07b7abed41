// Writes an auction's progress for people to read. Names only appear in tables, which make any
// control characters in them harmless.
import unicode
import ./auction { Auction, Outcome }
import ./book { Limit }
import ./orders { Order }
import ./rehearsal { PlayedRound, Rehearsal }
import ./rules { Count, Rules }

// One round, with a blank line after it.
pub fn round_text(rules: Rules, played: PlayedRound) -> Text {
  report = played.report
  bids = section(
    ["Bidder", "Bid", "Accepted", "Held back by"],
    [:left, :left, :right],
    report.orders.map(order => [
      rules.bidders[order.move.bidder].name,
      describe_order(rules, order, played.by_plan.has(order.move.bidder)),
      "{order.accepted}",
      if order.obstacle is some(limit) { describe_limit(limit) } else { "" },
    ]),
  )

  regions = section(
    ["Region", "Supply", "Demand", "Price"],
    [:left, :right, :right, :right],
    List.filled_by(rules.regions.size, at => [
      rules.regions[at].name,
      "{rules.regions[at].supply}",
      "{report.demand[at]}",
      report.prices[at].with_commas(),
    ]),
  )

  bidders = section(
    ["Bidder", "Activity", "Eligibility", "Accepted demand"],
    [:left, :right, :right],
    List.filled_by(rules.bidders.size, at => [
      rules.bidders[at].name,
      "{report.accounts[at].activity}",
      "{report.accounts[at].eligibility}",
      describe_blocks(rules, report.accounts[at].held),
    ]),
  )

  paragraphs(["Round {report.number}\n", bids, regions, bidders]) + "\n"
}

// The outcome of a closed auction and how its plans did, or the prices to bid at in an open one.
pub fn ending_text(rehearsal: Rehearsal) -> Text {
  auction = rehearsal.auction
  outcome = auction.outcome() else return waiting_text(auction)
  paragraphs([
    "Closed after {auction.rounds_played.with_noun("round", "rounds")}\n",
    winners_table(auction.rules, outcome),
    totals_table(auction.rules, outcome),
    scores_table(rehearsal),
    wanted_table(rehearsal),
  ])
}

fn waiting_text(auction: Auction) -> Text {
  ranges = section(
    ["Region", "Start price", "Clock price"],
    [:left, :right, :right],
    List.filled_by(auction.ranges.size, at => [
      auction.rules.regions[at].name,
      auction.ranges[at].start.with_commas(),
      auction.ranges[at].clock.with_commas(),
    ]),
  )

  paragraphs(["Waiting for the bids of round {auction.rounds_played + 1}\n", ranges]) + "\n"
}

fn winners_table(rules: Rules, outcome: Outcome) -> Text {
  section(["Winner", "Pays", "Blocks"], [:left, :right], outcome.winners.map(winner => [
    rules.bidders[winner.bidder].name,
    winner.payment.with_commas(),
    describe_blocks(rules, winner.held),
  ]))
}

fn totals_table(rules: Rules, outcome: Outcome) -> Text {
  unicode.format_table(
    [
      ["Revenue", outcome.winners.sum(winner => winner.payment).with_commas()],
      ["Unsold", describe_blocks(rules, outcome.unsold)],
    ],
    [],
  )
}

fn scores_table(rehearsal: Rehearsal) -> Text {
  scores = rehearsal.scores() else return ""
  section(["Bidder", "Worth", "Gain"], [:left, :right, :right], scores.map(score => [
    rehearsal.auction.rules.bidders[score.bidder].name,
    score.worth.with_commas(),
    score.gain.with_commas(),
  ]))
}

fn wanted_table(rehearsal: Rehearsal) -> Text {
  wanted = rehearsal.wanted_but_unsold() else return ""
  section(
    ["Bidder", "Wanted but unsold", "Value", "Price"],
    [:left, :left, :right, :right],
    wanted.map(block => [
      rehearsal.auction.rules.bidders[block.bidder].name,
      rehearsal.auction.rules.regions[block.region].name,
      block.value.with_commas(),
      block.price.with_commas(),
    ]),
  )
}

// A table with headings, or nothing if it has no rows.
fn section(
  take headings: List<Text>,
  alignments: [unicode.Align],
  take rows: List<List<Text>>,
) -> Text {
  if rows.is_empty() { return "" }

  rows.insert(0, headings)
  unicode.format_table(rows, alignments)
}

// The parts that aren't empty, with a blank line between each and the next.
fn paragraphs(take parts: List<Text>) -> Text {
  parts.retain(text => not text.is_empty())
  parts.join("\n")
}

fn describe_order(rules: Rules, order: Order, is_by_plan: Bool) -> Text {
  verb = if order.move.from is none {
    "add"
  } else if order.move.to is none {
    "reduce"
  } else {
    "switch"
  }

  var text = "{verb} {order.blocks}"
  if order.move.from is some(from) { text += " from {rules.regions[from].name}" }
  if order.move.to is some(to) { text += " to {rules.regions[to].name}" }
  if order.price is some(price) { text += " at {price.with_commas()}" }
  if order.is_implied { text += " (handed in nothing)" }
  if is_by_plan { text += " (by plan)" }
  text
}

table describe_limit(limit: Limit) -> Str {
  :supply      => "no excess demand"
  :region_cap  => "the region's cap"
  :bidder_cap  => "the bidder's cap"
  :eligibility => "eligibility"
}

fn describe_blocks(rules: Rules, counts: [Count]) -> Text {
  var parts = List<Text>()
  for at, count in counts {
    if count > 0 { parts.push("{count} in {rules.regions[at].name}") }
  }

  if parts.is_empty() { "none" } else { parts.join(", ") }
}
