// A plain model of statements. It stores none, and works each out from the papers and the decisions
// that were written down at the closes. Each function is about the last of the `periods` it's
// given.
import ./books_model { Books, Line, Period, right_name }
import ./model { id_at }

// The books as if only what counts had ever arrived or been decided.
fn counted(books: Books, periods: [Period]) -> Books {
  Books {
    arrived: Map.of(
      periods.flat_map(period => copy period.positions),
      at => (at, books.arrived[at]),
    ),
    decisions: books.decisions[..periods.last()?.decided else 0],
    pairs: periods.last()?.pairs else [],
  }
}

pub fn waiting(books: Books, periods: [Period]) -> List<Text> {
  arrived = counted(books, periods).arrived
  arrived.keys()
    .filter(position => {
      arrived[position].kind is :delivery | :goods_return
        and model.order_for(arrived, position) is none
    })
    .sorted_by(position => (position % 3, position))
    .map(id_at)
}

const names: List<Text> = ["delivered", "returned", "matched", "billed", "to_invoice", "unsettled"]

// The totals so far, in the order of `names`.
fn totals(books: Books, line: Line) -> [Int; 6] {
  if not books.has_line(line) { return [0; 6] }

  (delivered, returned) = (books.units(line, :delivery), books.units(line, :goods_return))
  outcome = model.outcome(books.arrived, line.order, line.product)
  matched = max(delivered - returned, 0) - outcome.excess

  // It goes from 0 toward the decisions, one unit at a time, and stops at the excess.
  (decided, excess) = (books.standing(line).billed, outcome.excess - outcome.over_returned)
  var billed = 0
  while billed < decided and billed < excess { billed += 1 }
  while billed > decided and billed > excess { billed -= 1 }
  [delivered, returned, matched, billed, matched + billed, excess - billed]
}

fn describe(figures: [Int]) -> Text {
  var shown = List<Text>()
  for i, name in names {
    if figures[i] != 0 { shown.push("{name} {figures[i]}") }
  }

  shown.join(", ")
}

// Describes each item, with its orders.
pub fn statement(books: Books, periods: [Period]) -> List<Text> {
  (before, now) = (counted(books, periods[..periods.size - 1]), counted(books, periods))
  lines = now.lines().sorted_by(line => (now.arrived[line.order].day, line.order % 3, line.order))
  var items = List<Text>()
  for customer in model.names {
    for product, product_name in model.products {
      var sums = [0; 6], orders = List<Text>()
      for line in lines.filter(line => line.product == product) {
        if now.customer_of(line.order) != customer { continue }

        var figures = totals(now, line)
        for i, earlier in totals(before, line)[..5] { figures[i] -= earlier }
        if figures == [0; 6] { continue }

        orders.push("{id_at(line.order)} {describe(figures)}")
        for i, figure in figures { sums[i] += figure }
      }

      if not orders.is_empty() {
        items.push("{customer} {product_name}: {describe(sums)} ({orders.join("; ")})")
      }
    }
  }

  items
}

pub fn filtered(books: Books, periods: [Period], spelling: Str) -> List<Text> {
  customer = right_name(counted(books, periods).pairs, spelling)
  statement(books, periods).filter(item => item.starts_with("{customer} "))
}
