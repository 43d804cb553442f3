// Matches an order's lines with its deliveries and returns, product by product.
//
// A family is an order with every document that leads back to it. Its figures are always worked out
// from the whole family, and never adjusted as a document arrives, so arrival order can't matter.
import json { Json }
import sql { Row }
import ./documents { Document, Kind, Line, Product }
import ./ids { DocumentId }

pub data Figures is Json, Row {
  ordered: Int,
  delivered: Int,
  returned: Int,
  matched: Int,        // What the customer holds, as far as the order covers it.
  excess: Int,         // What they hold beyond that.
  open: Int,           // What they're still owed.
  canceled: Int,       // What they'd be owed if the order hadn't been canceled.
  over_returned: Int,  // What came back beyond all that was delivered.
}

// ## What the figures have to be

pub spec fn units_on(lines: [Line], product: Str) -> Int {
  lines.sum(line => if line.product == product { line.quantity } else { 0 })
}

// Goods can't come back before they're delivered, whatever the clock on the return says.
spec fn comes_after(document: Document, end: Moment, family: [Document]) -> Bool {
  document.at > end
    or (document.content is :goods_return(back)
      and family.any(note => note.id == back.delivery and note.at > end))
}

// The product's units on the documents of one kind, leaving out any that come after `until`.
pub spec fn units(family: [Document], kind: Kind, product: Str, until: Moment?) -> Int {
  units_among(family, family, kind, product, until)
}

// The same, on just some of the family's documents.
spec fn units_among(
  chosen: [Document],
  family: [Document],
  kind: Kind,
  product: Str,
  until: Moment?,
) -> Int {
  chosen.sum(document => {
    is_after_end = until is some(end) and comes_after(document, end, family)
    if document.content.kind() == kind and not is_after_end {
      units_on(document.content.lines(), product)
    } else {
      0
    }
  })
}

// What the customer holds, which is negative if more came back than was delivered.
pub spec fn holding(family: [Document], product: Str, until: Moment?) -> Int {
  units(family, :delivery, product, until) - units(family, :goods_return, product, until)
}

// Whether `matched` is `limit`, cut down to the least that the customer held at `start` or later.
spec fn is_least_since(
  start: Moment,
  matched: Int,
  limit: Int,
  family: [Document],
  product: Str,
) -> Bool {
  if matched > limit { return false }
  if any at: Moment {
    at >= start and matched > max(holding(family, product, at), 0)
  } {
    return false
  }

  matched == limit or any at: Moment {
    at >= start and matched == max(holding(family, product, at), 0)
  }
}

pub spec fn is_right(
  figures: Figures,
  family: [Document],
  product: Str,
  canceled_at: Moment?,
) -> Bool {
  holds = holding(family, product, none)
  fitting = min(max(holds, 0), figures.ordered)
  unfilled = figures.ordered - figures.matched
  figures.ordered == units(family, :order, product, none)
    and figures.delivered == units(family, :delivery, product, none)
    and figures.returned == units(family, :goods_return, product, none)
    and (if canceled_at is some(at) {
      is_least_since(at, figures.matched, fitting, family, product)
    } else {
      figures.matched == fitting
    })
    and figures.excess == max(holds, 0) - figures.matched
    and figures.open == (if canceled_at is none { unfilled } else { 0 })
    and figures.canceled == unfilled - figures.open
    and figures.over_returned == max(-holds, 0)
}

// ## Working them out

// The date of the earliest cancellation.
pub fn cancellation_date(family: [Document]) -> Moment? {
  claim (result is none) == family.all(document => document.content is not :cancellation(_))
  claim if result is some(at) {
    family.any(document => document.content is :cancellation(_) and document.at == at)
      and family.all(document => document.content is not :cancellation(_) or at <= document.at)
  }

  family.filter(document => document.content is :cancellation(_)).map(document => document.at).min()
}

pub fn add_lines(edit totals: Map<Product, Int>, lines: [Line]) {
  claim every product: Product {
    (totals.get(product) else 0) == ((old totals).get(product) else 0) + units_on(lines, product)
  }

  for line in lines { totals.get_or_insert(line.product, 0) += line.quantity }
}

fn add_up(family: [Document], kind: Kind) -> Map<Product, Int> {
  claim every product: Product {
    (result.get(product) else 0) == units(family, kind, product, none)
  }

  var totals = Map<Product, Int>()
  for document in family {
    if document.content.kind() == kind { add_lines(edit totals, document.content.lines()) }
  }

  totals
}

// A change in what the customer holds of one product. It's negative for a return.
data Movement { at: Moment, units: Int }

spec fn moved_by(movements: [Movement], end: Moment) -> Int {
  movements.sum(movement => if movement.at <= end { movement.units } else { 0 })
}

// Ids are unique in the register. Taking the latest date spares the proof from assuming that.
fn dates_of(family: [Document]) -> Map<DocumentId, Moment> {
  claim every id: DocumentId {
    every end: Moment {
      (result.get(id) is some(at) and at > end)
        == family.any(document => document.id == id and document.at > end)
    }
  }

  var dates = Map<DocumentId, Moment>()
  for document in family {
    dates[document.id] = max(document.at, dates.get(document.id) else document.at)
  }

  dates
}

fn add_movements(
  edit movements: Map<Product, List<Movement>>,
  lines: [Line],
  at: Moment,
  sign: Int,
) {
  claim every product: Product {
    every end: Moment {
      moved_by(movements.get(product) else [], end)
        == moved_by((old movements).get(product) else [], end)
          + if at <= end { sign * units_on(lines, product) } else { 0 }
    }
  }

  for line in lines {
    movements.get_or_insert(line.product, []).push(Movement { at, units: sign * line.quantity })
  }
}

fn movements_of(family: [Document]) -> Map<Product, List<Movement>> {
  claim every product: Product {
    every end: Moment {
      moved_by(result.get(product) else [], end) == holding(family, product, end)
    }
  }

  dates = dates_of(family)
  var movements = Map<Product, List<Movement>>()
  for i, document in family {
    invariant every product: Product {
      every end: Moment {
        moved_by(movements.get(product) else [], end)
          == units_among(family[..i], family, :delivery, product, end)
            - units_among(family[..i], family, :goods_return, product, end)
      }
    }

    match document.content {
      :delivery(delivery) => add_movements(edit movements, delivery.lines, document.at, 1)
      :goods_return(back) => {
        at = max(document.at, dates.get(back.delivery) else document.at)
        add_movements(edit movements, back.lines, at, -1)
      }
      :order(_) | :cancellation(_) | :void => {}
    }
  }

  movements
}

// The least that the customer held at `start` or later. Movements with one time count together.
fn least_holding(movements: [Movement], start: Moment) -> Int {
  claim every at: Moment { at < start or result <= moved_by(movements, at) }
  claim any at: Moment { at >= start and result == moved_by(movements, at) }

  in_order = movements.sorted_by(movement => movement.at)
  prove every at: Moment { moved_by(in_order, at) == moved_by(movements, at) }

  // What's held at `now` is only known once a later movement turns up, or there's none left.
  total = in_order.sum(movement => movement.units)
  var now = start, holds = 0, least = total
  for i, movement in in_order {
    invariant now >= start and least <= total
    invariant every at: Moment { at < start or at >= now or least <= moved_by(in_order, at) }
    invariant least == total or any at: Moment { at >= start and least == moved_by(in_order, at) }

    if movement.at > now {
      proof holds_between(in_order, i, now, movement.at)
      prove holds == moved_by(in_order, now)
      least = min(least, holds)
      now = movement.at
    }

    holds += movement.units
  }

  prove moved_by(in_order, now) == total
  least
}

// Between one movement and the next, the customer holds what the earlier ones add up to.
proof fn holds_between(movements: [Movement], next: Int, from: Moment, until: Moment) {
  require 0 <= next <= movements.size
  require every j in 0..next { movements[j].at <= from }
  require every j in next..movements.size { movements[j].at >= until }
  claim every at: Moment {
    if from <= at < until {
      moved_by(movements, at) == movements[..next].sum(each => each.units)
    }
  }
}

// `least_since_canceled` is none if the order stands.
fn match_line(ordered: Int, delivered: Int, returned: Int, least_since_canceled: Int?) -> Figures {
  kept = max(delivered - returned, 0)
  limit = if least_since_canceled is some(least) { min(ordered, max(least, 0)) } else { ordered }
  matched = min(kept, limit)
  canceled = if least_since_canceled is none { 0 } else { ordered - matched }
  Figures {
    ordered,
    delivered,
    returned,
    matched,
    excess: kept - matched,
    open: ordered - matched - canceled,
    canceled,
    over_returned: max(returned - delivered, 0),
  }
}

// Returns the figures of every product that any of the family's documents names.
pub fn match_order(family: [Document]) -> Map<Product, Figures> {
  claim every product: Product {
    result.has(product)
      == family.any(document => document.content.lines().any(line => line.product == product))
  }

  claim every product, figures in result {
    is_right(figures, family, product, cancellation_date(family))
  }

  // No delivered unit goes missing, and the customer is never owed or matched more than they asked.
  claim every product, figures in result {
    figures.matched + figures.excess + figures.returned - figures.over_returned
        == units(family, :delivery, product, none)
      and figures.matched + figures.open + figures.canceled == units(family, :order, product, none)
      and figures.matched >= 0
      and figures.excess >= 0
      and figures.open >= 0
      and figures.canceled >= 0
  }

  // No driver is sent with more of a product that the customer already has too much of.
  claim every _, figures in result { figures.open == 0 or figures.excess == 0 }

  // A canceled order never has more matched than the customer held at any time since.
  claim every product, figures in result {
    every at: Moment {
      if cancellation_date(family) is some(canceled_at) and at >= canceled_at {
        figures.matched <= max(holding(family, product, at), 0)
      }
    }
  }

  canceled_at = cancellation_date(family)
  ordered = add_up(family, :order)
  (delivered, returned) = (add_up(family, :delivery), add_up(family, :goods_return))
  movements = if canceled_at is none {
    Map<Product, List<Movement>>()
  } else {
    movements_of(family)
  }

  var lines = Map<Product, Figures>()
  for product in products_of(family) {
    lines[product] = match_line(
      ordered.get(product) else 0,
      delivered.get(product) else 0,
      returned.get(product) else 0,
      canceled_at.map(at => least_holding(movements.get(product) else [], at)),
    )
  }

  lines
}

fn products_of(family: [Document]) -> Set<Product> {
  claim every product: Product {
    result.has(product)
      == family.any(document => document.content.lines().any(line => line.product == product))
  }

  var products = Set<Product>()
  for document in family {
    for line in document.content.lines() { products.add(line.product) }
  }

  products
}

pub proof fn arrival_order_is_ignored(a: [Document], b: [Document], product: Product) {
  require is_permutation(a, b)
  claim match_order(a).get(product) == match_order(b).get(product)

  prove cancellation_date(a) == cancellation_date(b)
  prove every kind: Kind {
    every until: Moment? {
      units(a, kind, product, until) == units(b, kind, product, until)
    }
  } by {
    units_ignore_order(a, b, kind, product, until)
  }
}

proof fn units_ignore_order(
  a: [Document],
  b: [Document],
  kind: Kind,
  product: Str,
  until: Moment?,
) {
  require is_permutation(a, b)
  claim units(a, kind, product, until) == units(b, kind, product, until)

  prove every document: Document {
    every end: Moment {
      comes_after(document, end, a) == comes_after(document, end, b)
    }
  }
}
