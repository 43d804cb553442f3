// The office bills, collects or credits a line's excess. Each decision is kept, for its accounts.
import error
import json { Json }
import sql { Row }
import server/db { Page, Tx }
import server/http { Created }
import server/owned
import server/verbs { Verbs }
import ./access { Office }
import ./documents { Product, Quantity }
import ./filters
import ./ids { DocumentId }
import ./matching { Figures }
import ./settling { Action, Decided, Standing }
import ./turns

pub fn add_routes(edit router: http.Router<access.Identity>) {
  // Without a key, a retry after a lost reply could bill part of an excess a second time.
  router.change("POST /decisions", add_decision, key: :required)
  router.read("GET /decisions", list_decisions)
}

data NewDecision is Json { order: DocumentId, product: Product, action: Action, quantity: Quantity }
data LineState is Row { figures: Figures, decided: Decided }

fn add_decision(office: Office, edit tx: Tx, new: NewDecision) -> Created<Standing> {
  turns.wait_for_turn(edit tx)
  lines = access.order_lines().where("order_id = {new.order} and product = {new.product}")
  line = error.found(tx.one<LineState>("select * from {lines}"))
  decided = settling.decide(line.figures, line.decided, new.action, new.quantity) else {
    most = settling.limit(line.figures, line.decided, new.action)
    fail error.conflict("The most that there is to {new.action} is {most}.", code: "too_much")
  }

  tx.must_change(
    "update {lines} set billed = {decided.billed}, collect_until = {decided.collect_until}"
  )
  tx.execute("""
    insert into {access.decisions(office)} (order_id, product, action, quantity)
    values ({new.order}, {new.product}, {new.action}, {new.quantity})
    """)
  Created(settling.standing(line.figures, decided))
}

data Decision {
  id: Int,
  order: DocumentId,
  product: Product,
  action: Action,
  quantity: Int,
  at: Moment,
}

Decision is Json

Decision is Row {
  order as "order_id"
  at as "decided_at"
}

data Filter { order: DocumentId? = none }
Filter is http.Query { null_is_none = false }

fn list_decisions(
  office: Office,
  request: http.Request,
  filter: Filter,
  paging: owned.Wanted<100>,
) -> Page<Decision> {
  filters.refuse_others<Filter>(request)
  var rows = access.decisions(office)
  if filter.order is some(order) { rows = rows.where("order_id = {order}") }
  db.page<Decision>(rows, "id", paging.page())
}
