// The office says which spelling of a customer's name is right. An order keeps the name that its
// driver wrote, and the right one is looked up whenever it's shown.
import error
import json { Json }
import sql { Row }
import server/db { Page, Tx }
import server/http
import server/owned
import server/verbs { Verbs }
import ./access { Office }
import ./documents { Name }
import ./turns

pub fn add_routes(edit router: http.Router<access.Identity>) {
  // Sending a pair twice does no more than sending it once, so this needs no key.
  router.change("POST /spellings", set_pair, key: :ignored)
  router.read("GET /spellings", list_pairs)
}

// `customer` is the right name.
data Pair is Json, Row { spelling: Name, customer: Name }
  where not @spelling.has(0) and not @customer.has(0), "can't have a NUL character"

fn set_pair(office: Office, edit tx: Tx, pair: Pair) -> http.Response {
  turns.wait_for_turn(edit tx)
  pairs = access.pairs_to_change(office)
  if pair.spelling == pair.customer {
    tx.execute("delete from {pairs} where spelling = {pair.spelling}")
  } else if would_chain(edit tx, pair) {
    fail error.conflict("A name can't be both a spelling and a customer.", code: "chained")
  } else {
    tx.execute("""
      insert into {pairs} (spelling, customer) values ({pair.spelling}, {pair.customer})
      on conflict (spelling) do update set customer = excluded.customer
      """)
  }

  http.json(200, json.encode(pair))
}

fn would_chain(edit tx: Tx, new: Pair) -> Bool {
  links = access.pairs().where("spelling = {new.customer} or customer = {new.spelling}")
  tx.one<Pair>("select * from {links} limit 1") is not none
}

fn list_pairs(_: Office, paging: owned.Wanted<100>) -> Page<Pair> {
  db.page<Pair>(access.pairs(), "spelling", paging.page())
}

// Gives each of the names its right one, which is itself if it has no pair.
pub fn right_names(edit tx: Tx, written: [Text]) -> Map<Text, Text> {
  var names = Map.of(written, name => (name, name))
  for pair in tx.all<Pair>("select * from {access.pairs()} where spelling = any({names.keys()})") {
    names[pair.spelling] = pair.customer
  }

  names
}
