// Shows the office each line whose excess isn't settled.
import format { Flat }
import json { Json }
import sql { Row }
import server/db { Page, Tx }
import server/http
import server/owned
import server/verbs { Verbs }
import ./access { Office }
import ./documents { Product }
import ./ids { DocumentId }
import ./matching { Figures }
import ./settling { Decided, Standing }
import ./shares { Cause, Share }
import ./spellings

pub fn add_routes(edit router: http.Router<access.Identity>) {
  router.query("GET /excess", list_excess)
}

data ExcessRow is Row {
  order_id: DocumentId,
  customer: Text,
  product: Product,
  figures: Figures,
  decided: Decided,
  cause: Cause?,
  shares: json.AsText<List<Share>>,
}

data ExcessView is Json {
  order: DocumentId,
  customer: Text,
  product: Product,
  cause: Cause?,
  figures: Flat<Figures>,
  standing: Flat<Standing>,
  deliveries: List<Share>,
}

fn ExcessRow.view(self, right_name: Str) -> ExcessView {
  ExcessView {
    order: @order_id,
    customer: right_name,
    product: @product,
    cause: @cause,
    figures: Flat(@figures),
    standing: Flat(settling.standing(@figures, @decided)),
    deliveries: @shares.value,
  }
}

// A line is settled when all of its excess is billed, and no more than that.
fn list_excess(_: Office, edit tx: Tx, paging: owned.Wanted<100>) -> Page<ExcessView> {
  rows: sql.Rows<ExcessRow> = """
    select order_line.*, sales_order.customer
    from {access.order_lines()} join {access.orders()} on sales_order.id = order_line.order_id
    where excess - over_returned <> billed
    """
  page = tx.page<ExcessRow>(rows, "order_id, product", paging.page())
  names = spellings.right_names(edit tx, page.items.map(row => row.customer))
  Page { items: page.items.map(row => row.view(names[row.customer])), next: page.next }
}
