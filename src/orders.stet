// Keeps each order's figures up to date, and shows the open orders.
import error
import format { Flat }
import json { Json }
import sql { Row }
import server/db { Page, Tx }
import server/http { SignedIn }
import server/owned
import server/verbs { Verbs }
import ./access
import ./documents { Document, Product }
import ./families { Family }
import ./ids { DocumentId }
import ./matching { Figures }
import ./shares { Cause, Share }
import ./spellings

pub fn add_routes(edit router: http.Router<access.Identity>) {
  router.query("GET /orders", list_open_orders)
  router.query("GET /orders/:id", show_order)
}

// Raise this whenever the same documents would give other rows, and add a migration that raises
// the trigger by_current_rules to match. The next start then works out every order again.
pub const rules_version = 1

data OrderRow is Row {
  id: DocumentId,
  customer: Text,
  written_at: Moment,
  canceled_at: Moment?,
  is_open: Bool,
  rules_version: Int,
}

data LineRow is Row { order_id: DocumentId, product: Product, figures: Figures }

data NewLine is Row { line: LineRow, cause: Cause?, shares: json.AsText<List<Share>> }

fn rows_of(family: Family) -> (OrderRow, List<NewLine>) {
  // The whole family is counted.
  claim before rows_from(order, members) {
    order == family.order and is_permutation(members, family.members)
  }

  rows_from(family.order, documents.oldest_first(family.members))
}

// All that's stored of an order is the same, including each line's cause and its notes' excess.
pub proof fn arrival_order_changes_no_row(a: Family, b: Family) {
  require identical(a.order, b.order), is_permutation(a.members, b.members)
  require documents.have_distinct_ids(b.members)
  claim if rows_of(a) returns rows and rows_of(b) returns others { identical(rows, others) }

  documents.have_one_sorted_order(a.members, b.members)
}

fn rows_from(document: Document, members: [Document]) -> (OrderRow, List<NewLine>) {
  proved require members.sorted(documents.is_earlier)

  // Each product that a document names has a line, and each line has what was worked out for it.
  claim every product: Product {
    result.1.any(row => row.line.product == product)
      == members.any(member => member.content.lines().any(line => line.product == product))
  }

  claim every row in result.1 {
    (product, figures, notes) = (row.line.product, row.line.figures, row.shares.value)
    row.line.order_id == document.id
      and matching.is_right(figures, members, product, matching.cancellation_date(members))
      and shares.lists_notes(notes, members, product)
      and shares.is_on_latest(notes)
      and (not documents.have_distinct_ids(members)
        or notes.sum(note => note.excess) == figures.excess)
      and row.cause == shares.cause(figures, notes)
  }

  // No customer who is still owed something drops off the list of open orders.
  claim result.0.id == document.id
    and result.0.is_open == result.1.any(row => row.line.figures.open > 0)

  :order(order) = document.content else panic("a family's order is an order")
  matched = matching.match_order(members)
  shared_out = shares.share_out(members, matched)
  row = OrderRow {
    id: document.id,
    customer: order.customer,
    written_at: document.at,
    canceled_at: matching.cancellation_date(members),
    is_open: matched.any((_, figures) => figures.open > 0),
    rules_version,
  }

  lines = matched.map((product, figures) => {
    deliveries: List<Share> = shared_out.get(product) else []
    NewLine {
      line: LineRow { order_id: document.id, product, figures },
      cause: shares.cause(figures, deliveries),
      shares: json.AsText(deliveries),
    }
  })

  (row, lines)
}

// A family only grows, so no line ever has to be removed.
pub fn rematch(edit tx: Tx, families: [Family]) {
  var orders = List<OrderRow>(), lines = List<NewLine>()
  for family in families {
    (order, own_lines) = rows_of(family)
    orders.push(order)
    lines.append(own_lines)
  }

  _ = tx.insert_all(access.orders(), orders, on_conflict: """
    (id) do update set
      canceled_at = excluded.canceled_at, is_open = excluded.is_open,
      rules_version = excluded.rules_version
    """)
  _ = tx.insert_all(access.order_lines(), lines, on_conflict: """
    (order_id, product) do update set
      delivered = excluded.delivered, returned = excluded.returned, matched = excluded.matched,
      excess = excluded.excess, open = excluded.open, canceled = excluded.canceled,
      over_returned = excluded.over_returned, cause = excluded.cause, shares = excluded.shares
    """)
}

data LineView is Json { product: Product, figures: Flat<Figures> }

data OrderView is Json {
  id: DocumentId,
  customer: Text,
  at: Moment,
  canceled_at: Moment?,
  is_open: Bool,
  lines: List<LineView>,
}

fn with_lines(edit tx: Tx, orders: [OrderRow]) -> List<OrderView> {
  lines = tx.all<LineRow>("""
    select * from {access.order_lines()} where order_id = any({orders.map(order => order.id)})
    order by product
    """)
    .group_by(line => line.order_id)
  names = spellings.right_names(edit tx, orders.map(order => order.customer))

  orders.map(order => OrderView {
    id: order.id,
    customer: names[order.customer],
    at: order.written_at,
    canceled_at: order.canceled_at,
    is_open: order.is_open,
    lines: lines[order.id].map(line => LineView {
      product: line.product,
      figures: Flat(line.figures),
    }),
  })
}

fn list_open_orders(
  _: SignedIn<access.Identity>,
  edit tx: Tx,
  paging: owned.Wanted<100>,
) -> Page<OrderView> {
  page = tx.page<OrderRow>(access.orders().where("is_open"), "written_at, id", paging.page())
  Page { items: with_lines(edit tx, page.items), next: page.next }
}

fn show_order(_: SignedIn<access.Identity>, edit tx: Tx, id: DocumentId) -> OrderView {
  order = error.found(tx.find<OrderRow>(access.orders(), id))
  with_lines(edit tx, [order])[0]
}
