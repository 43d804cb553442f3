// Finds the orders that new documents belong to, each with all of its other documents.
import server/db { Tx }
import ./documents { Document, leads_to, order_of }
import ./ids { DocumentId }
import ./register

// `members` has the order itself, and every document that leads back to it.
pub data Family { order: Document, members: List<Document> }

// The longest chain is a return, its delivery and that delivery's order.
const max_links = 2

// `new` has to be in the register already.
pub fn load(edit tx: Tx, new: [Document]) -> List<Family> {
  var known = Map.of(new, document => (document.id, document))
  for _ in 0..max_links {
    sources = Set.of(known.filter_map((_, document) => document.content.source()))
    wanted = sources.keys().filter(id => not known.has(id))
    for source in register.find_all(edit tx, wanted) { known[source.id] = source }
  }

  order_ids = Set.of(new.filter_map(document => order_of(document, known))).keys()
  var found = order_ids.map(id => known[id]), sources = order_ids
  for _ in 0..max_links {
    followers = register.find_followers(edit tx, sources)
    sources = followers.map(follower => follower.id)
    found.append(followers)
  }

  group(Map.of(found, document => (document.id, document)))
}

// Leaves out any document that doesn't lead back to an order.
fn group(known: Map<DocumentId, Document>) -> List<Family> {
  // Every document that leads back to an order is in that order's family, and in no other.
  claim every _, document in known {
    if leads_to(document, known) is some(id) {
      any family in result {
        known.get(id) == family.order and family.members.has(document)
      }
    }
  }

  claim every family in result {
    every member in family.members {
      leads_to(member, known) is some(id) and known.get(id) == family.order
    }
  }

  var families = Map<DocumentId, Family>()
  for _, document in known {
    invariant every key, done in known {
      if not _rest.has(key) and leads_to(done, known) is some(id) {
        families.get(id) is some(family) and family.members.has(done)
      }
    }

    invariant every id, family in families {
      known.get(id) == family.order
        and every member in family.members { leads_to(member, known) == id }
    }

    id = order_of(document, known) else continue
    families
      .get_or_insert_by(id, () => Family { order: known[id], members: [] }).members
      .push(document)
  }

  families.values()
}
