// A device uploads its documents, in any order and as often as it likes.
import json { Json }
import server/db { Tx }
import server/http
import server/verbs { Verbs }
import ./access { Device }
import ./collections
import ./dates
import ./documents { Document, Upload, have_distinct_ids }
import ./families
import ./held
import ./ids { DocumentId, Number }
import ./orders
import ./refusals { Refusal }
import ./register
import ./reports
import ./turns

pub fn add_routes(edit router: http.Router<access.Identity>) {
  // A document's number does the job of an idempotency key, and never expires.
  router.with(http.Options { max_body: 2_000_000 }, group => {
    group.change("POST /documents", upload, key: :ignored)
  })
}

type Uploads = List<Upload> where it.size <= 1000
data Batch is Json { documents: Uploads }

// `held` counts those of the stored documents that can't count yet, for lack of a source.
data Receipt is Json { stored: Int, repeated: Int, held: Int }

// A batch is stored whole or not at all, so after a 200 the device knows that all of it is safe.
fn upload(device: Device, edit tx: Tx, batch: Batch) -> http.Response {
  // Each document is taken as it was sent, under the caller's own name.
  claim before find_new(taken, _) {
    taken.size == batch.documents.size and every i, each in batch.documents {
      taken[i].id == DocumentId { device: device.name, number: each.number }
        and taken[i].at == each.at
        and taken[i].content == each.content.value
    }
  }

  // It stores just what's new, and only if no number was reused.
  claim before register.add(_, _, added) {
    any find_new(_, _) returned new { new == added }
  }

  // It only answers 200 once it has. Otherwise one of the checks refused it, and nothing is saved.
  claim before http.json(status, _) {
    if status == 200 {
      register.add returned _
    } else {
      register.add never called
        and Tx.save never called
        and (find_new failed _ or dates.check failed _ or reports.save failed _)
    }
  }

  turns.wait_for_turn(edit tx)
  access.confirm_token(edit tx, device)
  sent = batch.documents.map(each => Document {
    id: DocumentId { device: device.name, number: each.number },
    at: each.at,
    content: each.content.value,
  })

  new = admit(edit tx, device, sent) catch Refusal(refusal) { return refusal.reply() }
  register.add(edit tx, device, new)
  touched = families.load(edit tx, new)
  orders.rematch(edit tx, touched)
  collections.update(edit tx, new, touched)
  newly_held = held.update(edit tx, new, touched)
  http.json(200, json.encode(Receipt {
    stored: new.size,
    repeated: sent.size - new.size,
    held: newly_held,
  }))
}

// Returns the documents to store, and counts their numbers as arrived. Or it fails with the first
// Refusal that applies. Only the last step saves anything, so a new check goes before that.
fn admit(edit tx: Tx, device: Device, sent: [Document]) -> List<Document> {
  // Only the new documents' dates are judged, and by the server's clock.
  claim before dates.check(checked, now) {
    Clock.now returned now and any find_new(_, _) returned new { new == checked }
  }

  new = find_new(sent, register.find_all(edit tx, sent.map(document => document.id)))
  dates.check(new, Clock.now())
  reports.note_upload(edit tx, device, new.map(document => document.id.number))
  new
}

// Whether a different document has this one's id.
spec fn clashes(document: Document, others: [Document]) -> Bool {
  any other in others { other.id == document.id and other != document }
}

// Returns the documents that are seen for the first time. Fails if any differs from an earlier one
// with the same id.
fn find_new(sent: [Document], stored: [Document]) -> List<Document> {
  // Nothing is lost: each document is stored already, or is about to be.
  claim if succeeds {
    every document in sent { stored.has(document) or result.has(document) }
  }

  // Nothing is made up, replaced or stored twice.
  claim if succeeds {
    every document in result {
      sent.has(document) and stored.all(other => other.id != document.id)
    }
  }

  claim if succeeds { have_distinct_ids(result) }

  // A number is refused just when two different documents have it, so a repeat never is.
  claim if fails {
    fails Refusal.number_reused(numbers) and not numbers.is_empty() and every number in numbers {
      any document in sent {
        document.id.number == number and (clashes(document, stored) or clashes(document, sent))
      }
    }
  }

  claim if have_distinct_ids(stored) {
    every document in sent {
      if clashes(document, stored) or clashes(document, sent) {
        fails Refusal.number_reused(numbers) and numbers.has(document.id.number)
      }
    }
  }

  var seen = Map.of(stored, document => (document.id, document))
  var new = List<Document>(), reused = List<Number>()
  for i, document in sent {
    invariant every id, known in seen { known.id == id and (stored.has(known) or new.has(known)) }
    invariant every each in stored { seen.has(each.id) }
    invariant every each in new {
      seen.get(each.id) == each and sent.has(each) and stored.all(other => other.id != each.id)
    }

    invariant every each in sent[..i] {
      seen.has(each.id) and (seen.get(each.id) == each or reused.has(each.id.number))
    }

    invariant have_distinct_ids(new)
    invariant every number in reused {
      any each in sent {
        each.id.number == number and (clashes(each, stored) or clashes(each, sent))
      }
    }

    if seen.get(document.id) is some(earlier) {
      if earlier != document { reused.push_unique(document.id.number) }
    } else {
      seen[document.id] = document
      new.push(document)
    }
  }

  if not reused.is_empty() { fail Refusal.number_reused(reused) }
  new
}
