// What each plan made of a closed auction.
part of rehearsal

// How a bidder with a plan has done. Its gain is the worth of its blocks less its payment.
pub data Score { bidder: Size, worth: Count, gain: Int }

// A score for each bidder that has a plan, or none while the auction is open.
pub fn Rehearsal.scores(self) -> List<Score>? {
  outcome = try @auction.outcome()
  payments = Map<Size, Count>.of(outcome.winners, winner => (winner.bidder, winner.payment))
  var scores = List<Score>()
  for bidder, account in @auction.book.accounts {
    plan = @plans[bidder] else continue
    worth = plan.worth(account.held)
    scores.push(Score { bidder, worth, gain: worth - (payments.get(bidder) else 0) })
  }

  scores
}
