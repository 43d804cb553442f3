// What the office may do about a line's excess, and what's left for it to do.
//
// A decision never changes the line's figures, which depend on documents alone. Goods only count as
// collected once a driver's return says so.
import json { Json }
import sql { Row }
import ./documents { Quantity }
import ./matching { Figures }

pub type Action = bill | collect | credit
pub Action is Row

// The outcome of all the decisions on a line so far.
pub data Decided is Row {
  billed: Int,         // Less what has been credited.
  collect_until: Int,  // The line's `returned`, plus what drivers have yet to fetch.
}

pub data Standing is Json { billed: Int, to_collect: Int, undecided: Int, to_credit: Int }

pub fn standing(figures: Figures, decided: Decided) -> Standing {
  // Every unit of excess is in one of these, and whatever was billed beyond it is to be credited.
  claim result.billed == decided.billed
  claim result.billed + result.to_collect + result.undecided - result.to_credit
    == figures.excess - figures.over_returned
  claim result.to_collect >= 0 and result.undecided >= 0 and result.to_credit >= 0
  claim result.to_credit == 0 or result.to_collect + result.undecided == 0

  // `GET /excess` picks its lines by the test on the right.
  claim (result.undecided > 0 or result.to_collect > 0 or result.to_credit > 0)
    == (figures.excess - figures.over_returned != decided.billed)

  // No driver is sent for goods that the order covers.
  claim result.to_collect <= max(figures.excess, 0)

  balance = figures.excess - figures.over_returned - decided.billed
  unbilled = max(balance, 0)
  to_collect = max(min(decided.collect_until - figures.returned, min(unbilled, figures.excess)), 0)
  Standing {
    billed: decided.billed,
    to_collect,
    undecided: unbilled - to_collect,
    to_credit: unbilled - balance,
  }
}

// The most that an action may be for. Goods that were to be collected may be billed instead, as
// when the customer won't give them up. A bill may be taken back, as when it was a mistake.
pub fn limit(figures: Figures, decided: Decided, action: Action) -> Int {
  now = standing(figures, decided)
  match action {
    :bill => now.undecided + now.to_collect
    :collect => min(now.undecided, figures.excess - now.to_collect)
    :credit => max(now.billed, now.to_credit)
  }
}

// Returns none if the quantity is more than there is to decide.
pub fn decide(figures: Figures, decided: Decided, action: Action, quantity: Quantity) -> Decided? {
  claim (result is not none) == (quantity <= limit(figures, decided, action))
  claim if result is some(after) {
    match action {
      :bill => after.billed == decided.billed + quantity
      :credit => after.billed == decided.billed - quantity
      :collect => after.billed == decided.billed
        and standing(figures, after).to_collect == standing(figures, decided).to_collect + quantity
    }
  }

  // The customer is never billed for, or asked to give back, more than their excess in all.
  claim if result is some(after) and action != :credit {
    after.billed + standing(figures, after).to_collect <= figures.excess - figures.over_returned
  }

  // Nor are they credited for goods that were never billed, unless too much has come back.
  claim if result is some(after) and action == :credit {
    after.billed >= 0 or after.billed >= figures.excess - figures.over_returned
  }

  // A credit goes to what's due first. The rest is undecided again, and no driver is sent for it.
  claim if result is some(after) and action == :credit {
    (was, now) = (standing(figures, decided), standing(figures, after))
    now.to_collect == was.to_collect
      and now.undecided == was.undecided + max(quantity - was.to_credit, 0)
  }

  // Excess that hasn't been billed always can be.
  claim if action == :bill and decided.billed + quantity <= figures.excess - figures.over_returned {
    result is not none
  }

  // And whatever stands billed, or is beyond the excess, can always be credited.
  claim if action == :credit
      and decided.billed - quantity >= min(figures.excess - figures.over_returned, 0) {
    result is not none
  }

  if quantity > limit(figures, decided, action) { return none }

  now = standing(figures, decided)
  (billed, to_collect) = match action {
    :bill => (now.billed + quantity, now.to_collect - max(quantity - now.undecided, 0))
    :collect => (now.billed, now.to_collect + quantity)
    :credit => (now.billed - quantity, now.to_collect)
  }

  Decided { billed, collect_until: figures.returned + to_collect }
}

// Takes off a collection what an upload's returns took off the excess, and calls off any part whose
// excess has gone. `unreturned` is what the figures would be without those returns.
pub fn after_upload(unreturned: Figures, figures: Figures, decided: Decided) -> Decided {
  claim result.billed == decided.billed

  // Returns that leave the excess as it was leave its collection too.
  claim if figures.excess == unreturned.excess
      and figures.over_returned == unreturned.over_returned {
    standing(figures, result).to_collect == standing(unreturned, decided).to_collect
  }

  // No driver is sent again for goods that have come back, however the excess grows later.
  claim every later: Figures {
    if standing(later, result) returns then {
      later.returned < figures.returned
        or then.to_collect
          <= max(standing(unreturned, decided).to_collect - (unreturned.excess - figures.excess), 0)
    }
  }

  fetched = unreturned.excess - figures.excess
  to_collect = max(standing(unreturned, decided).to_collect - fetched, 0)
  Decided { ..decided, collect_until: figures.returned + to_collect }
}

// Calls off any part of a collection that the figures have no excess for.
pub fn trim(figures: Figures, decided: Decided) -> Decided {
  claim result.billed == decided.billed
  claim standing(figures, result).to_collect == standing(figures, decided).to_collect

  // What's called off stays so, however the excess grows later.
  claim every later: Figures {
    if standing(later, result) returns then {
      later.returned < figures.returned or then.to_collect <= standing(figures, decided).to_collect
    }
  }

  Decided { ..decided, collect_until: figures.returned + standing(figures, decided).to_collect }
}
