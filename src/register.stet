// The register of every document that has arrived. Documents are only ever added to it.
import error
import format { Flat }
import json { Json }
import sql { Row }
import server/db { Page, Tx }
import server/http
import server/owned
import server/verbs { Verbs }
import ./access { Device, Office }
import ./documents { Content, Document, Kind }
import ./filters
import ./ids { DeviceName, DocumentId, Number }

pub fn add_routes(edit router: http.Router<access.Identity>) {
  router.query("GET /documents", list_documents)
  router.read("GET /documents/:id", show_document)
}

data NewRow is Row {
  id: DocumentId,
  device: DeviceName,
  number: Number,
  kind: Kind,
  source: DocumentId?,
  written_at: Moment,
  booked_at: Moment,
  content: json.AsText<Content>,
}

// A document that's dated in a closed period is late. It's kept, and goes in the open period.
fn booking_date(written_at: Moment, closed_until: Moment?) -> Moment {
  // No closed period gains a document.
  claim if closed_until is some(end) { result >= end }

  // A late one goes in the next period to close, however short, and any other keeps its own date.
  claim if closed_until is some(end) and written_at < end {
    result == end
  } else {
    result == written_at
  }

  if closed_until is some(end) { max(written_at, end) } else { written_at }
}

pub fn add(edit tx: Tx, device: Device, new: [Document]) {
  // Each document is inserted as it was written, and booked by the end of the period that was read.
  claim before Tx.insert_all<access.Documents, sql.Everyone, NewRow>(_, _, items, _) {
    any Tx.one<Moment>(_, _) returned end {
      items.size == new.size and every i, row in items {
        Document { id: row.id, at: row.written_at, content: row.content.value } == new[i]
          and row.booked_at == booking_date(new[i].at, end)
      }
    }
  }

  claim if succeeds { Tx.insert_all returned _ }

  closed_until = tx.one<Moment>("select ends_at from {access.periods()} order by id desc limit 1")
  _ = tx.insert_all(
    access.own_documents(device),
    new.map(document => NewRow {
      id: document.id,
      device: document.id.device,
      number: document.id.number,
      kind: document.content.kind(),
      source: document.content.source(),
      written_at: document.at,
      booked_at: booking_date(document.at, closed_until),
      content: json.AsText(document.content),
    }),
  )
}

data Stored is Row {
  id: DocumentId,
  device: DeviceName,
  number: Number,
  written_at: Moment,
  booked_at: Moment,
  content: json.AsText<Content>,
  received_at: Moment,
}

fn Stored.document(self) -> Document {
  Document { id: @id, at: @written_at, content: @content.value }
}

// The documents of the periods up to `end`, or all of them if that's none.
fn booked_before(end: Moment?) -> sql.Rows<access.Documents> {
  if end is some(at) { access.documents().where("booked_at < {at}") } else { access.documents() }
}

// Returns those of the documents that have arrived.
pub fn find_all(edit tx: Tx, wanted: [DocumentId], end: Moment? = none) -> List<Document> {
  tx.all<Stored>("select * from {booked_before(end)} where id = any({wanted})").map(Stored.document)
}

// Returns the documents that name one of these as their source.
pub fn find_followers(edit tx: Tx, sources: [DocumentId], end: Moment?) -> List<Document> {
  tx.all<Stored>("select * from {booked_before(end)} where source = any({sources})")
    .map(Stored.document)
}

pub data DocumentView is Json {
  id: DocumentId,
  at: Moment,
  content: Flat<Content>,
  received_at: Moment,
  is_late: Bool,
}

fn Stored.view(self) -> DocumentView {
  DocumentView {
    id: @id,
    at: @written_at,
    content: Flat(@content.value),
    received_at: @received_at,
    is_late: @booked_at > @written_at,
  }
}

fn show_document(_: Office, id: DocumentId) -> DocumentView {
  error.found(db.find<Stored>(access.documents(), id)).view()
}

// In the order of `GET /documents`.
pub fn show_all(edit tx: Tx, wanted: [DocumentId]) -> List<DocumentView> {
  tx.all<Stored>(
    "select * from {access.documents()} where id = any({wanted}) order by device, number"
  ).map(Stored.view)
}

data Filter { device: DeviceName? = none, period: Int? = none, late: Bool = false }
Filter is http.Query { null_is_none = false }

data Span is Row { id: Int, starts_at: Moment?, ends_at: Moment }

fn list_documents(
  _: Office,
  edit tx: Tx,
  request: http.Request,
  filter: Filter,
  paging: owned.Wanted<100>,
) -> Page<DocumentView> {
  filters.refuse_others<Filter>(request)
  var rows = access.documents()
  if filter.device is some(device) { rows = rows.where("device = {device}") }
  if filter.late { rows = rows.where("booked_at > written_at") }
  if filter.period is some(id) {
    period = error.found(tx.find<Span>(access.periods(), id))
    rows = rows.where("booked_at < {period.ends_at}")
    if period.starts_at is some(start) { rows = rows.where("booked_at >= {start}") }
  }

  page = tx.page<Stored>(rows, "device, number", paging.page())
  Page { items: page.items.map(Stored.view), next: page.next }
}
