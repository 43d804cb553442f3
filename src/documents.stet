// What a device writes, and which document has to be there before another one counts.
import format { Flat }
import json { Json }
import sql { Row }
import ./ids { DocumentId, Number }

pub type Product = Text where 1 <= it.char_count() <= 100
pub type Name = Text where 1 <= it.char_count() <= 200

// In whole units of the product. Goods that are weighed are counted in a small unit, such as grams.
pub type Quantity = Int where 1 <= it <= 1_000_000_000

pub data Line is Json { product: Product, quantity: Quantity }

// A product may be on several lines, which then add up.
pub type Lines = List<Line> where 1 <= it.size <= 1000

pub data Order { customer: Name, lines: Lines }
pub data Cancellation { order: DocumentId }
pub data Delivery { order: DocumentId, signed_by: Name, lines: Lines }
pub data Return { delivery: DocumentId, lines: Lines }

pub type Content =
  | order(Order)
  | cancellation(Cancellation)
  | delivery(Delivery)
  | goods_return(Return)
  | void  // Accounts for a number that was spoiled or skipped.

pub Content is Json {
  tag = :member("kind")
  goods_return as "return"
  is_saved = true
}

pub type Kind = order | cancellation | delivery | goods_return | void
pub Kind is Json { goods_return as "return" }
pub Kind is Row { goods_return as "return" }

// A document as it's uploaded. The device is whoever sends it, and `at` is by that device's clock.
pub data Upload is Json { number: Number, at: Moment, content: Flat<Content> }
  where is_storable(@at, @content.value), "can't have a NUL character, or a date before 4714 BC"

const earliest_in_postgres = Moment.from_seconds(-210_866_803_200)

// Whether Postgres can store the document. One that it can't is malformed, and gets a 400 that
// names it, before any other refusal.
//
// The limit of 2020 in dates.stet can't take the place of 4714 BC here. This tests every document
// that's sent, and one that an earlier version stored may be sent again, however early its date.
fn is_storable(at: Moment, content: Content) -> Bool {
  name: Str = match content {
    :order(order) => order.customer
    :delivery(delivery) => delivery.signed_by
    :cancellation(_) | :goods_return(_) | :void => ""
  }

  at >= earliest_in_postgres
    and not name.has(0)
    and content.lines().all(line => not line.product.has(0))
}

pub data Document { id: DocumentId, at: Moment, content: Content }

// This is true of any documents that are read from the register, where the id is the key.
pub spec fn have_distinct_ids(documents: [Document]) -> Bool {
  every j in 0..documents.size {
    every i in 0..j { documents[i].id != documents[j].id }
  }
}

// The id settles a tie, so that the order of arrival never does.
pub spec fn is_earlier(a: Document, b: Document) -> Bool {
  if a.at != b.at { return a.at < b.at }
  if a.id.device != b.id.device { return a.id.device < b.id.device }
  a.id.number < b.id.number
}

pub fn oldest_first(documents: [Document]) -> List<Document> {
  claim is_permutation(result, documents) and result.sorted(is_earlier)

  documents.sorted_by(each => (each.at, each.id.device[..], each.id.number))
}

pub proof fn have_one_sorted_order(a: [Document], b: [Document]) {
  require is_permutation(a, b), have_distinct_ids(b)
  claim identical(oldest_first(a), oldest_first(b))
}

pub fn Content.kind(self) -> Kind {
  match self {
    :order(_) => :order
    :cancellation(_) => :cancellation
    :delivery(_) => :delivery
    :goods_return(_) => :goods_return
    :void => :void
  }
}

pub fn Content.source(self) -> DocumentId? {
  match self {
    :cancellation(cancellation) => cancellation.order
    :delivery(delivery) => delivery.order
    :goods_return(goods_return) => goods_return.delivery
    :order(_) | :void => none
  }
}

// Whether a document of one kind may be the source of another.
pub table may_follow(kind: Kind, source: Kind) -> Bool {
  :cancellation or :delivery | :order    => true
  :goods_return              | :delivery => true
  _                          | _         => false
}

spec fn known_order(known: Map<DocumentId, Document>, id: DocumentId) -> DocumentId? {
  if known.get(id) is some(document) and document.content is :order(_) {
    some(document.id)
  } else {
    none
  }
}

// Only a source can hold a document back. Its date and its quantities never do.
pub spec fn leads_to(document: Document, known: Map<DocumentId, Document>) -> DocumentId? {
  match document.content {
    :order(_) => some(document.id)
    :cancellation(cancellation) => known_order(known, cancellation.order)
    :delivery(delivery) => known_order(known, delivery.order)
    :goods_return(back) => {
      source = try known.get(back.delivery)
      :delivery(delivery) = source.content else return none
      known_order(known, delivery.order)
    }
    :void => none
  }
}

// Follows a document's sources back to its order. Returns none if one of them isn't in `known`, or
// is of the wrong kind. The loop ends, since only a delivery both has a source and can be one.
pub fn order_of(document: Document, known: Map<DocumentId, Document>) -> DocumentId? {
  claim result == leads_to(document, known)

  var id = document.id, kind = document.content.kind(), source_id = document.content.source()
  spec var current = document
  while kind != :order {
    invariant id == current.id
      and kind == current.content.kind()
      and source_id == current.content.source()
    invariant leads_to(current, known) == leads_to(document, known)

    source = try known.get(try source_id)
    if not may_follow(kind, source.content.kind()) { return none }
    id = source.id
    kind = source.content.kind()
    source_id = source.content.source()
    spec current = source
  }

  id
}

pub fn Content.lines(self) -> [Line] {
  match self {
    :order(order) => order.lines
    :delivery(delivery) => delivery.lines
    :goods_return(goods_return) => goods_return.lines
    :cancellation(_) | :void => []
  }
}
