// A device uploads its documents, in any order and as often as it likes.
import json { Json }
import server/db { Tx }
import server/http
import server/verbs { Verbs }
import ./access { Device }
import ./documents { Document, Upload }
import ./families
import ./held
import ./ids { DocumentId, Number }
import ./orders
import ./register
import ./reports
import ./turns

pub fn add_routes(edit router: http.Router<Text>) {
  // A document's number does the job of an idempotency key, and never expires.
  router.with(http.Options { max_body: 2_000_000 }, group => {
    group.change("POST /documents", upload, key: :ignored)
  })
}

type Uploads = List<Upload> where it.size <= 1000
data Batch is Json { documents: Uploads }

// `held` counts those of the stored documents that are waiting for a source.
data Receipt is Json { stored: Int, repeated: Int, held: Int }
data Reused is Json { error: Text, code: Text, numbers: List<Number> }

// A batch is stored whole or not at all, so after a 200 the device knows that all of it is safe.
fn upload(device: Device, edit tx: Tx, batch: Batch) -> http.Response {
  turns.wait_for_turn(edit tx)
  sent = batch.documents.map(each => Document {
    id: DocumentId { device: device.name, number: each.number },
    at: each.at,
    content: each.content.value,
  })

  (new, reused) = find_new(sent, register.find_all(edit tx, sent.map(document => document.id)))
  if not reused.is_empty() {
    return http.json(409, json.encode(Reused {
      error: "These numbers belong to other documents, so nothing was stored.",
      code: "number_reused",
      numbers: reused,
    }))
  }

  register.add(edit tx, device, new)
  reports.note_upload(edit tx, device)
  touched = families.load(edit tx, new)
  orders.rematch(edit tx, touched)
  waiting = held.update(edit tx, new, touched)
  http.json(200, json.encode(Receipt {
    stored: new.size,
    repeated: sent.size - new.size,
    held: waiting,
  }))
}

// Returns the documents that are seen for the first time, and the numbers of any that differ from
// an earlier one with the same id.
fn find_new(sent: [Document], stored: [Document]) -> (List<Document>, List<Number>) {
  var seen = Map.of(stored, document => (document.id, document))
  var new = List<Document>(), reused = List<Number>()
  for document in sent {
    if seen.get(document.id) is some(earlier) {
      if earlier != document { reused.push_unique(document.id.number) }
    } else {
      seen[document.id] = document
      new.push(document)
    }
  }

  (new, reused)
}
