// Finds the orders that new documents belong to, each with all of its other documents.
import sql { Row }
import server/db { Tx }
import ./access
import ./documents { Document, leads_to, order_of }
import ./ids { DocumentId }
import ./register

// `members` has the order itself, and every document that leads back to it.
pub data Family { order: Document, members: List<Document> }

// The longest chain is a return, its delivery and that delivery's order.
const max_links = 2

// `new` has to be in the register already.
pub fn load(edit tx: Tx, new: [Document]) -> List<Family> {
  var known = Map.of(new, document => (document.id, document))
  for _ in 0..max_links {
    sources = Set.of(known.filter_map((_, document) => document.content.source()))
    wanted = sources.keys().filter(id => not known.has(id))
    for source in register.find_all(edit tx, wanted) { known[source.id] = source }
  }

  order_ids = Set.of(new.filter_map(document => order_of(document, known))).keys()
  with_followers(edit tx, order_ids.map(id => known[id]), none)
}

// The families of these orders, from just the documents of the periods up to `end`.
pub fn load_until(edit tx: Tx, order_ids: [DocumentId], end: Moment) -> List<Family> {
  with_followers(edit tx, register.find_all(edit tx, order_ids, end), end)
}

fn with_followers(edit tx: Tx, take orders: List<Document>, end: Moment?) -> List<Family> {
  var sources = orders.map(order => order.id), found = orders
  for _ in 0..max_links {
    followers = register.find_followers(edit tx, sources, end)
    sources = followers.map(follower => follower.id)
    found.append(followers)
  }

  group(Map.of(found, document => (document.id, document)))
}

// Leaves out any document that doesn't lead back to an order.
fn group(known: Map<DocumentId, Document>) -> List<Family> {
  // Every document that leads back to an order is in that order's family, and in no other.
  claim every _, document in known {
    if leads_to(document, known) is some(id) {
      any family in result {
        known.get(id) == family.order and family.members.has(document)
      }
    }
  }

  claim every family in result {
    every member in family.members {
      leads_to(member, known) is some(id) and known.get(id) == family.order
    }
  }

  var families = Map<DocumentId, Family>()
  for _, document in known {
    invariant every key, done in known {
      if not _rest.has(key) and leads_to(done, known) is some(id) {
        families.get(id) is some(family) and family.members.has(done)
      }
    }

    invariant every id, family in families {
      known.get(id) == family.order
        and every member in family.members { leads_to(member, known) == id }
    }

    id = order_of(document, known) else continue
    families
      .get_or_insert_by(id, () => Family { order: known[id], members: [] }).members
      .push(document)
  }

  families.values()
}

// `followers` is about how many deliveries and returns it has.
data SizedOrder is Row { id: DocumentId, followers: Int }

pub const orders_per_batch = 100

// An order may be of any size, so a batch also ends once it has this many.
const followers_per_batch = 500

// Splits the orders into batches whose families can be loaded together. Call `long_work.begin`
// first, or this may read every document once for each delivery.
pub fn in_batches(edit tx: Tx, order_ids: [DocumentId]) -> List<List<DocumentId>> {
  // Unlike a join, these subqueries only read the documents of the orders that are wanted.
  sized = tx.all<SizedOrder>("""
    select wanted.id, (
      select coalesce(sum(1 + (select count(*) from {access.documents()} back where back.source = note.id)), 0)
      from {access.documents()} note where note.source = wanted.id)::bigint as followers
    from unnest({order_ids}::text[]) wanted (id)
    """)

  var batches = List<List<DocumentId>>(), batch = List<DocumentId>(), followers = 0
  for order in sized {
    batch.push(order.id)
    followers += order.followers
    if batch.size == orders_per_batch or followers >= followers_per_batch {
      batches.push(replace(edit batch, []))
      followers = 0
    }
  }

  if not batch.is_empty() { batches.push(batch) }
  batches
}
