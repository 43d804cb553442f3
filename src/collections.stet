// Keeps what's to be collected up to date, as documents arrive.
import sql { Row }
import server/db { Tx }
import ./access
import ./documents { Document, Product }
import ./families { Family }
import ./ids { DocumentId }
import ./matching { Figures }
import ./settling { Decided }

data DecidedLine is Row {
  order_id: DocumentId,
  product: Product,
  figures: Figures,
  decided: Decided,
}

fn decided_lines(edit tx: Tx, families: [Family]) -> List<DecidedLine> {
  tx.all<DecidedLine>("""
    select * from {access.order_lines()}
    where order_id = any({families.map(family => family.order.id)}) and collect_until > 0
    """)
}

fn save(edit tx: Tx, line: DecidedLine, decided: Decided) {
  if decided == line.decided { return }

  tx.must_change("""
    update {access.order_lines()} set collect_until = {decided.collect_until}
    where order_id = {line.order_id} and product = {line.product}
    """)
}

// Calls off any part of a collection that the stored figures have no excess for.
pub fn trim(edit tx: Tx, families: [Family]) {
  for line in decided_lines(edit tx, families) {
    save(edit tx, line, settling.trim(line.figures, line.decided))
  }
}

// Call this once the families' figures are stored.
pub fn update(edit tx: Tx, new: [Document], families: [Family]) {
  by_order = decided_lines(edit tx, families).group_by(line => line.order_id)
  new_ids = Set.of(new.map(document => document.id))
  for family in families {
    lines = by_order.get(family.order.id) else continue
    unreturned =
      matching.match_order(family.members.filter(each => not is_new_return(each, new_ids)))
    for line in lines {
      decided = settling.after_upload(unreturned[line.product], line.figures, line.decided)
      save(edit tx, line, decided)
    }
  }
}

// A return that arrived earlier is new to its order if it was held for its delivery.
fn is_new_return(document: Document, new_ids: Set<DocumentId>) -> Bool {
  document.content is :goods_return(back)
    and (new_ids.has(document.id) or new_ids.has(back.delivery))
}
