// What a statement says of one order's lines.
//
// It's always the total so far less what the earlier statements had, so whatever changes an order,
// even a new version's rules, is put right by the next statement.
import json { Json }
import sql { Row }
import ./documents { Document, Product }
import ./matching { Figures, holding }

// `unsettled` is a balance. The others are what a statement adds to the earlier ones.
pub data Amounts is Json, Row {
  delivered: Int = 0,
  returned: Int = 0,
  matched: Int = 0,
  billed: Int = 0,
  to_invoice: Int = 0,
  unsettled: Int = 0,
}

// What the earlier statements add up to, for one line.
pub data Stated is Row { delivered: Int = 0, returned: Int = 0, matched: Int = 0, billed: Int = 0 }

// `net_bills` is the line's bills less its credits.
fn state_line(figures: Figures, net_bills: Int, earlier: Stated) -> Amounts {
  claim earlier.delivered + result.delivered == figures.delivered
    and earlier.returned + result.returned == figures.returned
    and earlier.matched + result.matched == figures.matched
    and result.to_invoice == result.matched + result.billed

  // All that's been billed is as near to the decisions as it can be, between 0 and the excess.
  claim {
    (billed, excess) = (earlier.billed + result.billed, figures.excess - figures.over_returned)
    result.unsettled == excess - billed
      and billed
        == if excess >= 0 { min(max(net_bills, 0), excess) } else { max(min(net_bills, 0), excess) }
  }

  excess = figures.excess - figures.over_returned
  billed = net_bills.clamp(min(excess, 0), max(excess, 0))
  Amounts {
    delivered: figures.delivered - earlier.delivered,
    returned: figures.returned - earlier.returned,
    matched: figures.matched - earlier.matched,
    billed: billed - earlier.billed,
    to_invoice: figures.matched + billed - earlier.matched - earlier.billed,
    unsettled: excess - billed,
  }
}

// `family` has the order's documents that count. Lines whose amounts are all 0 are left out.
pub fn state_order(
  family: [Document],
  net_bills: Map<Product, Int>,
  earlier: Map<Product, Stated>,
) -> Map<Product, Amounts> {
  claim every _, amounts in result { amounts != Amounts {} }

  // Nothing is invoiced twice or dropped, and never more than the customer has kept.
  claim every product: Product {
    (before, now) = (earlier.get(product) else Stated {}, result.get(product) else Amounts {})
    invoiced = before.matched + before.billed + now.to_invoice
    if family.any(document => document.content.lines().any(line => line.product == product)) {
      invoiced + now.unsettled == holding(family, product, none)
        and invoiced <= max(holding(family, product, none), 0)
    } else {
      not result.has(product)
    }
  }

  var lines = Map<Product, Amounts>()
  for product, figures in matching.match_order(family) {
    amounts =
      state_line(figures, net_bills.get(product) else 0, earlier.get(product) else Stated {})
    if amounts != Amounts {} { lines[product] = amounts }
  }

  lines
}
