// A document is held until it leads back to an order. Until then it counts in no order's figures.
import json { Json }
import sql { Row }
import server/db { Page, Tx }
import server/http
import server/owned
import server/verbs { Verbs }
import ./access { Office }
import ./documents { Document, Kind, may_follow }
import ./families { Family }
import ./ids { DocumentId }

pub fn add_routes(edit router: http.Router<access.Identity>) { router.read("GET /held", list_held) }

data NewRow is Row { id: DocumentId }

// Releases the members of the families, and holds the other new documents that have a source.
// Returns how many it held.
pub fn update(edit tx: Tx, new: [Document], families: [Family]) -> Int {
  matched = Set.of(families.flat_map(family => family.members.map(member => member.id)))
  tx.execute("delete from {access.held()} where id = any({matched.keys()})")

  newly_held =
    new.filter(document => document.content.source() is not none and not matched.has(document.id))
  tx.insert_all(access.held(), newly_held.map(document => NewRow { id: document.id }))
}

type Reason =
  | source_missing  // It hasn't been uploaded.
  | source_held     // It's a delivery that is held itself.
  | wrong_source    // It's of the wrong kind, so this document will never be matched.

fn reason(kind: Kind, source_kind: Kind?) -> Reason {
  arrived = source_kind else return :source_missing
  if may_follow(kind, arrived) { :source_held } else { :wrong_source }
}

data HeldRow is Row {
  id: DocumentId,
  kind: Kind,
  written_at: Moment,
  source: DocumentId?,
  source_kind: Kind?,
}

data HeldView is Json {
  id: DocumentId,
  kind: Kind,
  at: Moment,
  source: DocumentId?,
  reason: Reason,
}

fn list_held(_: Office, paging: owned.Wanted<100>) -> Page<HeldView> {
  rows: sql.Rows<HeldRow> = """
    select own.id, own.kind, own.written_at, own.source, origin.kind as source_kind
    from {access.held()}
      join {access.documents()} own on own.id = held.id
      left join {access.documents()} origin on origin.id = own.source
    """
  page = db.page<HeldRow>(rows, "written_at, id", paging.page())
  items = page.items.map(row => HeldView {
    id: row.id,
    kind: row.kind,
    at: row.written_at,
    source: row.source,
    reason: reason(row.kind, row.source_kind),
  })

  Page { items, next: page.next }
}
