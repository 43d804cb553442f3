// Short ways to write documents in a test. `day` is a day of February 2027.
import json
import time
import ./documents { Cancellation, Delivery, Document, Line, Order, Return }
import ./ids { DocumentId }

pub fn id(text: Str) -> DocumentId { DocumentId.read(text) else panic("a test's id is valid") }

pub fn on_day(day: Int) -> Moment {
  (time.parse("2027-02-01T00:00:00Z") else panic("it's a time")) + 24h * (day - 1)
}

pub fn rice(quantity: Int) -> List<Line> { [Line { product: "rice", quantity }] }
pub fn oil(quantity: Int) -> List<Line> { [Line { product: "oil", quantity }] }

pub fn order(own: Str, day: Int, take lines: List<Line>) -> Document {
  order_by("Bodega Sol", own, day, lines)
}

pub fn order_by(customer: Str, own: Str, day: Int, take lines: List<Line>) -> Document {
  Document { id: id(own), at: on_day(day), content: :order(Order { customer, lines }) }
}

pub fn cancellation(own: Str, day: Int, source: Str) -> Document {
  Document {
    id: id(own),
    at: on_day(day),
    content: :cancellation(Cancellation { order: id(source) }),
  }
}

pub fn delivery(own: Str, day: Int, source: Str, take lines: List<Line>) -> Document {
  content = Delivery { order: id(source), signed_by: "Yanet", lines }
  Document { id: id(own), at: on_day(day), content: :delivery(content) }
}

pub fn goods_return(own: Str, day: Int, source: Str, take lines: List<Line>) -> Document {
  content = Return { delivery: id(source), lines }
  Document { id: id(own), at: on_day(day), content: :goods_return(content) }
}

pub fn void(own: Str, day: Int) -> Document {
  Document { id: id(own), at: on_day(day), content: :void }
}

// The same document, from a device whose clock says `at`.
pub fn redated(document: Document, at: Str) -> Document {
  Document { ..document, at: json.try_decode<Moment>(json.quote(at)) else panic("it's a time") }
}
