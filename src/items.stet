// A statement's items, and how they're paged.
import codec
import error
import format { Flat }
import json { Json }
import sql { Row }
import server/db { Page, PageRequest }
import ./ids { DocumentId }
import ./invoicing { Amounts }

// Keys are in code point order, which is that of their bytes.
pub data Key is Json, Row { customer: Text, product: Text }

// One order's part in an item.
pub data Part is Row { order_id: DocumentId, ordered_at: Moment, amounts: Amounts }

data PartView is Json { order: DocumentId, amounts: Flat<Amounts> }
pub data Item is Json { key: Flat<Key>, amounts: Flat<Amounts>, orders: List<PartView> }

pub fn Item.new(key: Key, parts: [Part]) -> Item {
  oldest_first =
    parts.sorted_by(part => (part.ordered_at, part.order_id.device[..], part.order_id.number))
  Item {
    key: Flat(key),
    amounts: Flat(Amounts {
      delivered: parts.sum(part => part.amounts.delivered),
      returned: parts.sum(part => part.amounts.returned),
      matched: parts.sum(part => part.amounts.matched),
      billed: parts.sum(part => part.amounts.billed),
      to_invoice: parts.sum(part => part.amounts.to_invoice),
      unsettled: parts.sum(part => part.amounts.unsettled),
    }),
    orders: oldest_first.map(part => PartView {
      order: part.order_id,
      amounts: Flat(part.amounts),
    }),
  }
}

// A draft's items aren't rows, so the database's own cursors can't page them. This one is the key
// that a page starts after. No name is empty, so the first page's is before every item.
pub fn start_of(wanted: PageRequest) -> Key {
  cursor = wanted.after else return Key { customer: "", product: "" }
  key_in(cursor) else fail error.bad_request("`after` has to be the `next` of a statement's page.")
}

fn key_in(cursor: Str) -> Key? {
  bytes = try codec.from_base64_exact(cursor, codec.base64_url_safe)
  json.try_decode<Key>(try bytes.utf8())
}

pub fn page_of(take items: List<Item>, has_more: Bool) -> Page<Item> {
  next = if has_more and items.last() is some(last) {
    some(codec.base64_url(json.encode(last.key.value)))
  } else {
    none
  }

  Page { items, next }
}
