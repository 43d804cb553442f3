// The register of every document that has arrived. Documents are only ever added to it.
import error
import format { Flat }
import json { Json }
import sql { Row }
import server/db { Page, Tx }
import server/http
import server/owned
import server/verbs { Verbs }
import ./access { Device, Office }
import ./documents { Content, Document, Kind }
import ./ids { DeviceName, DocumentId, Number }

pub fn add_routes(edit router: http.Router<Text>) {
  router.read("GET /documents", list_documents)
  router.read("GET /documents/:id", show_document)
}

data NewRow is Row {
  id: DocumentId,
  device: DeviceName,
  number: Number,
  kind: Kind,
  source: DocumentId?,
  written_at: Moment,
  content: json.AsText<Content>,
}

pub fn add(edit tx: Tx, device: Device, new: [Document]) {
  _ = tx.insert_all(
    access.own_documents(device),
    new.map(document => NewRow {
      id: document.id,
      device: document.id.device,
      number: document.id.number,
      kind: document.content.kind(),
      source: document.content.source(),
      written_at: document.at,
      content: json.AsText(document.content),
    }),
  )
}

data Stored is Row {
  id: DocumentId,
  device: DeviceName,
  number: Number,
  written_at: Moment,
  content: json.AsText<Content>,
  received_at: Moment,
}

fn Stored.document(self) -> Document {
  Document { id: @id, at: @written_at, content: @content.value }
}

// Returns those of the documents that have arrived.
pub fn find_all(edit tx: Tx, wanted: [DocumentId]) -> List<Document> {
  tx.all<Stored>("select * from {access.documents()} where id = any({wanted})").map(Stored.document)
}

// Returns the documents that name one of these as their source.
pub fn find_followers(edit tx: Tx, sources: [DocumentId]) -> List<Document> {
  tx.all<Stored>("select * from {access.documents()} where source = any({sources})")
    .map(Stored.document)
}

data DocumentView is Json {
  id: DocumentId,
  at: Moment,
  content: Flat<Content>,
  received_at: Moment,
}

fn Stored.view(self) -> DocumentView {
  DocumentView {
    id: @id,
    at: @written_at,
    content: Flat(@content.value),
    received_at: @received_at,
  }
}

fn show_document(_: Office, id: DocumentId) -> DocumentView {
  error.found(db.find<Stored>(access.documents(), id)).view()
}

data Filter is http.Query { device: DeviceName? = none }

fn list_documents(_: Office, filter: Filter, paging: owned.Wanted<100>) -> Page<DocumentView> {
  var rows = access.documents()
  if filter.device is some(device) { rows = rows.where("device = {device}") }
  page = db.page<Stored>(rows, "device, number", paging.page())
  Page { items: page.items.map(Stored.view), next: page.next }
}
