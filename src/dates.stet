// The limits on a new document's date.
//
// A stored date can't be corrected, and it decides a document's period and whether it came before a
// cancellation. So one that can't be right goes back to its device.
import ./documents { Document }
import ./ids { Number }
import ./refusals { Refusal }

// The start of 2020, in UTC.
const earliest = Moment.from_seconds(1_577_836_800)

// How far a date may be ahead of the server's clock.
const max_lead = 24h

// The claims have their own copies of the limits, so that a slip in one above isn't proved.
spec fn is_ahead(document: Document, now: Moment) -> Bool { document.at > now + 24h }
spec fn is_behind(document: Document) -> Bool { document.at < Moment.from_seconds(1_577_836_800) }

// Fails with a Refusal if any date is outside the limits. Dates that are ahead are reported first.
pub fn check(new: [Document], now: Moment) {
  claim fails == new.any(document => is_ahead(document, now) or is_behind(document))

  // The device is told just the numbers that the refusal is for.
  claim if new.any(document => is_ahead(document, now)) {
    fails Refusal.clock_ahead(numbers) and every number: Number {
      numbers.has(number)
        == any document in new { document.id.number == number and is_ahead(document, now) }
    }
  } else if fails {
    fails Refusal.clock_behind(numbers) and every number: Number {
      numbers.has(number)
        == any document in new { document.id.number == number and is_behind(document) }
    }
  }

  ahead = new.filter(document => document.at > now + max_lead)
  if not ahead.is_empty() {
    fail Refusal.clock_ahead(ahead.map(document => document.id.number))
  }

  behind = new.filter(document => document.at < earliest)
  if not behind.is_empty() {
    fail Refusal.clock_behind(behind.map(document => document.id.number))
  }
}
