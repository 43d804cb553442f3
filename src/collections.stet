// Keeps what's to be collected up to date, as documents arrive.
import sql { Row }
import server/db { Tx }
import ./access
import ./documents { Document, Product }
import ./families { Family }
import ./ids { DocumentId }
import ./matching { Figures }
import ./settling { Decided }

data DecidedLine is Row {
  order_id: DocumentId,
  product: Product,
  figures: Figures,
  decided: Decided,
}

// Call this once the families' figures are stored.
pub fn update(edit tx: Tx, new: [Document], families: [Family]) {
  by_order = tx.all<DecidedLine>("""
    select * from {access.order_lines()}
    where order_id = any({families.map(family => family.order.id)}) and collect_until > 0
    """)
    .group_by(line => line.order_id)

  new_ids = Set.of(new.map(document => document.id))
  for family in families {
    lines = by_order.get(family.order.id) else continue
    unreturned =
      matching.match_order(family.members.filter(each => not is_new_return(each, new_ids)))
    for line in lines {
      decided = settling.after_upload(unreturned[line.product], line.figures, line.decided)
      if decided == line.decided { continue }

      tx.must_change("""
        update {access.order_lines()} set collect_until = {decided.collect_until}
        where order_id = {line.order_id} and product = {line.product}
        """)
    }
  }
}

// A return that arrived earlier is new to its order if it was held for its delivery.
fn is_new_return(document: Document, new_ids: Set<DocumentId>) -> Bool {
  document.content is :goods_return(back)
    and (new_ids.has(document.id) or new_ids.has(back.delivery))
}
