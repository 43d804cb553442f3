# Delivery notes

This is an HTTP service for a wholesaler whose drivers can go days without a connection. They write orders, deliveries and returns on their devices, and upload them later in any order. So a return may arrive before its delivery, and two drivers may fill one order without knowing it.

The service holds each document until the one that it refers to appears, and matches what was delivered against what was ordered. It sets any excess apart, for the office to bill or collect. Once every device has handed in all of its documents for a period, the office closes that period and gets a statement to invoice from. The data is kept in Postgres.

## Running it
You need Stet, and Postgres 14 or later. These commands build the server and start it on a development database, which is kept in data/. `OFFICE_TOKEN` is the secret that the office signs in with, and has to be at least 16 bytes long.

```sh
stet build
export OFFICE_TOKEN=$(openssl rand -hex 16)
kit/bin/with-database tmp/main &
```

To use a database of your own, run `DATABASE_URL=postgres://localhost/wholesale tmp/main` in place of the last line. The server creates its own tables, and several copies can share one database. It listens on 127.0.0.1:8080, unless `HOST` and `PORT` say otherwise. Set `HOSTS` to the names that it's called by. If an earlier version wrote the database, read [Upgrading](#upgrading) first.

## An example
Run this in the same shell, on a new database, once the server has printed `ready`. Two drivers fill the same order, and the office bills the excess and closes December.

```sh
api() { token=$1 route=$2; shift 2; curl -s "127.0.0.1:8080$route" -H "Authorization: Bearer $token" "$@"; echo; }

# The office registers two devices, and each gets a token.
VAN1=$(api $OFFICE_TOKEN /devices --json '{"name": "van1"}' | cut -d'"' -f4)
VAN2=$(api $OFFICE_TOKEN /devices --json '{"name": "van2"}' | cut -d'"' -f4)

# van2 uploads a delivery of 10 of rice. Its order hasn't arrived, so it's held.
api $VAN2 /documents --json '{"documents": [
  {"number": 1, "at": "2026-12-30T15:00:00Z", "kind": "delivery", "order": "van1-1",
   "signed_by": "Yanet", "lines": [{"product": "rice", "quantity": 10}]}]}'
api $OFFICE_TOKEN /held

# van1 uploads that order, and its own delivery of 6. So 4 of oil are open, and 6 of rice are excess.
api $VAN1 /documents --json '{"documents": [
  {"number": 1, "at": "2026-12-28T14:00:00Z", "kind": "order", "customer": "Bodega Sol",
   "lines": [{"product": "rice", "quantity": 10}, {"product": "oil", "quantity": 4}]},
  {"number": 2, "at": "2026-12-29T16:00:00Z", "kind": "delivery", "order": "van1-1",
   "signed_by": "Raúl", "lines": [{"product": "rice", "quantity": 6}]}]}'
api $VAN1 /orders
api $OFFICE_TOKEN /excess

# The office bills the excess.
api $OFFICE_TOKEN /decisions -H 'Idempotency-Key: invoice-881' \
  --json '{"order": "van1-1", "product": "rice", "action": "bill", "quantity": 6}'

# Each van reports its last number. van2's number 2 is missing, which blocks a close.
api $VAN1 /reports --json '{"at": "2027-01-02T09:00:00Z", "last_number": 2}'
api $VAN2 /reports --json '{"at": "2027-01-02T09:00:00Z", "last_number": 2}'
api $OFFICE_TOKEN '/blockers?ends_at=2027-01-01T05:00:00Z'

# That note was spoiled, so van2 uploads a void for it, and the period can close.
api $VAN2 /documents --json '{"documents": [{"number": 2, "at": "2026-12-31T12:00:00Z", "kind": "void"}]}'
api $OFFICE_TOKEN /periods --json '{"ends_at": "2027-01-01T05:00:00Z"}'
api $OFFICE_TOKEN /periods/1/statement
```

The last reply is the statement. It says to invoice 16 of rice: the 10 that the order covers, which are `matched`, and the 6 that the office `billed`.

```json
{"items":[{"customer":"Bodega Sol","product":"rice","delivered":16,"returned":0,"matched":10,"billed":6,"to_invoice":16,"unsettled":0,"orders":[{"order":"van1-1","delivered":16,"returned":0,"matched":10,"billed":6,"to_invoice":16,"unsettled":0}]}]}
```

## Documents
Each device numbers all of its documents in one series, from 1. A document's id is the device's name and that number, as in `van1-17`. Every document has a `number`, a `kind`, and `at`, the time by the device's clock. A line is a `product` and a whole `quantity`.

| `kind` | Its other fields |
|-|-|
| `order` | `customer`, `lines` |
| `cancellation` | `order` |
| `delivery` | `order`, `signed_by`, `lines` |
| `return` | `delivery`, `lines` |
| `void` | None. It accounts for a spoiled or skipped number |

The `order` or `delivery` that a document names is its *source*. A document is *held*, and counts in no figure, until its sources lead back to an order.

A device uploads its documents in batches, and each batch is stored whole or not at all. A device should keep each document until an upload that has it gets a 200, and may always send it again. If a number already belongs to a different document, the batch gets 409 `number_reused`.

A new document's `at` has to be from 2020 on, in UTC, and at most 24 hours ahead of the server's clock. A batch with one that's further ahead gets 409 `clock_ahead`, and with one that's earlier, 409 `clock_behind`. Nothing is stored, and `numbers` lists the documents that the refusal is for. The device should set its clock, correct those dates, and send the batch again under the same numbers. Meanwhile it can send the rest without them, and they hold up a close like any missing number. A date between the limits is taken at its word. A document that's already stored counts, and may be sent again, whatever its date.

A device may have at most 100,000 numbers missing. A report or an upload that would raise its highest number, and leave more than that missing, gets 409 `too_many_missing` and changes nothing. A batch's own documents count as arrived. The reply has that highest `number`, so that the device can send the rest without it. A request that doesn't raise the highest number is never refused for this, even from a device that's already over the limit.

If several refusals apply, the order is any 400, `number_reused`, `clock_ahead`, `clock_behind` and `too_many_missing`.

## An order's figures
An order has a line for each product that's on any of its documents. Products have to be spelled exactly alike, and a product's lines on one document add up. What the customer *holds* is what was delivered less what came back.

| Figure | What it is |
|-|-|
| `ordered`, `delivered`, `returned` | The totals on the order, its deliveries and their returns |
| `matched` | What the customer holds, as far as the order covers it |
| `excess` | What they hold beyond that |
| `open` | What they're still owed. It's 0 once the order is canceled |
| `canceled` | The part of a canceled order that isn't matched |
| `over_returned` | What came back beyond all that was delivered. It's due for credit |

Every excess has one of four causes.

| `cause` | What it means |
|-|-|
| `not_ordered` | The product isn't on the order |
| `after_cancellation` | The goods would fit the order if it hadn't been canceled |
| `double_filled` | The customer holds more than was ordered, from the deliveries of two or more devices |
| `over_delivered` | They hold more than was ordered, from the deliveries of one device |

## Decisions
A line's excess is `undecided` until the office decides to `bill` it or to `collect` it. Goods are `to_collect` until a driver's return brings them back, and may still be billed instead. If more stands `billed` than the excess, as when billed goods come back, the difference is `to_credit`. A decision never changes the order's figures.

A `credit` may be for as much as the line's `billed`, or its `to_credit` if that's more, so it can take back a mistaken bill while the customer still holds the goods. Whatever it takes back beyond `to_credit` is `undecided` again, and can be billed or collected. It leaves `to_collect` as it was. The bill and the credit both stay on record, and a credit after a close goes in the next statement. A decision for more than there is gets 409 `too_much`.

## Periods
A period starts where the last one ended. From time to time, each device *reports* the highest number that it has used. The office can close a period once every device has reported past its end and has no numbers missing. A document that arrives afterward, but is dated in the closed period, is marked `is_late`. It counts in its order's figures, and goes in the next period to close.

## Statements
A closed period's statement says what to invoice. A *draft* is the statement that a close would give now.

A statement has an item for each `customer` and `product`, in that order, by Unicode code point. An item has six figures, and its `orders`, oldest first, each with its `order` and its own six. An order whose six are all 0 is left out, and so is an item with no orders. Only the documents of that period and earlier ones count, and the decisions that were recorded before it closed.

| Figure | What it is |
|-|-|
| `delivered`, `returned`, `matched` | As on the order's line, less what earlier statements had, so they may be negative |
| `billed` | The bills less the credits, kept between 0 and the line's `excess` less its `over_returned`, and then less what earlier statements had |
| `to_invoice` | `matched` plus `billed`. If it's negative, a credit note is owed |
| `unsettled` | That `excess` less `over_returned`, less all that's been `billed` so far. It shows in every statement until it's 0 |

## Spellings
Drivers type names by hand, so `Sol` also turns up as `sol`. While the pair `{"spelling": "sol", "customer": "Sol"}` stands, every order for `sol` is `Sol`'s in the orders, the excess list, drafts and the statements that close. The `customer` filter takes either name. Names are compared exactly, and documents stay as they were written.

Sending a spelling again replaces its pair, and sending it as its own `customer` removes it. A pair that would make a name both a `spelling` and a `customer` gets 409 `chained`.

A closed statement never changes, so it and its filter go by the pairs that stood at its close. Look through the draft for misspellings before you close.

## Routes
Every caller sends its token as `Authorization: Bearer …`. A list comes as `items`. If it has a `next`, pass that as `after` for the next 100. An error is `{"error": …}`, often with a `code`.

On a statement, a draft, `GET /documents` and `GET /decisions`, an empty filter, or a parameter that the route doesn't have, gets a 400 whose `field` names it.

| Route | Caller | What it does |
|-|-|-|
| `POST /documents` | A device | Stores a batch, whole or not at all. 409 `number_reused` lists any numbers that belong to different documents |
| `POST /reports` | A device | Says that as of `at` it has used no number above `last_number`, and with `is_final` that it never will. The reply has its `missing` numbers |
| `GET /orders`, `GET /orders/:id` | Either | The open orders, oldest first, or any one order. Each line has its figures |
| `POST /devices`, `POST /devices/:name/token` | The office | Registers a device, or replaces its token. The token is shown once |
| `GET /devices` | The office | How far each device has reported, and its missing numbers |
| `GET /documents`, `GET /documents/:id` | The office | Documents as they were written. Filter by `device`, by a closed `period`'s id, or by `late=true` |
| `GET /held` | The office | Documents that don't count yet, each with a `reason`: `source_missing`, `source_held` or `wrong_source` |
| `GET /excess` | The office | Lines with something `undecided`, `to_collect` or `to_credit`, each with its `deliveries`. An excess has its `cause` |
| `POST /decisions`, `GET /decisions` | The office | Records that part of a line is to `bill`, `collect` or `credit`, which needs an `Idempotency-Key` header, or lists those records. Filter by `order` |
| `GET /blockers?ends_at=…` | The office | The devices that are preventing a close, each with `needs_report` and its `missing` numbers |
| `POST /periods`, `GET /periods` | The office | Closes the period that runs up to `ends_at`, or lists the closed ones. 409 `blocked` has the blockers |
| `GET /periods/:id/statement` | The office | What to invoice for a closed period. Filter by `customer` |
| `GET /periods/:id/waiting` | The office | The deliveries and returns, of that period or an earlier one, that its statement couldn't count |
| `GET /statement?ends_at=…` | The office | A draft: the statement that a close at that time would give now, even if it's blocked or still to come. It has the same filter, and gets 409 `already_closed` as a close would |
| `POST /spellings`, `GET /spellings` | The office | Records that a `spelling` stands for a `customer`, or lists those pairs by `spelling`, in code point order |
| `GET /healthz` | Anyone, with no token | Whether the server is up |

## Limits
NOTES.md has the finer rules. The office should know of these five cases, which the service doesn't put right.

- **A credit note can go under another name than its invoice did.** Correcting a mistaken pair of spellings moves nothing that's already been invoiced. The order's later figures go under the name that it has when their period closes.
- **An old bill can cover a new excess unseen.** If billed goods come back and the office never records the credit, that bill covers a later excess on the same line. The excess is then invoiced without showing in `GET /excess`. So record each credit that the list asks for.
- **The office can't correct a mistyped document.** A delivery that names the wrong kind of source, or an order that never arrives, stays held and is never invoiced. Like any held document, it doesn't hold up a close, so look at `GET /held` before you close, and have a device write a new one. A misspelled product is excess, and the product that was meant stays open.
- **A delivery that an earlier version stored with a date far ahead misses its invoice.** It belongs to the period of that date, and nothing flags it.
- **A draft slows as unsettled orders pile up.** [Timings](#timings) has the figures.

These are the limits on size.

- An upload has at most 1,000 documents and 2 MB, and a document has at most 1,000 lines.
- A request may compute for 5 seconds, so a device whose batch fails with a 5xx should try again with smaller ones.
- An order may grow to any size, but at about 350,000 different products a large batch of its deliveries gets 500.
- If a page's orders have about 800,000 lines in all, `GET /orders` gets 507 until the caller passes a smaller `limit`.
- A close, a statement and a draft may each use 30 minutes and 1 GiB. A page that needs more can be read with a smaller `limit`.
- Other writes wait while a period closes.

## What's proved, and what's tested
The numbers are those of the rules in NOTES.md. What's *proved* holds for every input, though a proof doesn't show that a request will finish. What's *checked by the database* is enforced by Postgres itself, whatever the server sends. What's *only tested* has been tried on some inputs.

All the proofs share one gap: they take what's read from the database on trust, and don't cover how a result is stored or shown. So the SQL and the JSON are only tested, and so is most of the code that hands a proved calculation its input and uses its answer.

**1. The same documents give the same figures**
- *Proved:* an order's documents give the same figures, the same cause and the same excess on each note, in whatever order they're listed.
- *Checked by the database:* an order can't be written under an earlier version of the rules.
- *Only tested:* fetching all of an order's documents, and saving the result.
- *Only tested:* that a start works out every order that earlier rules stored, keeps its bills and calls off a collection whose excess has gone, and that later starts leave it alone.

**2. No delivery is discarded**
- *Proved:* each document counts in its order unless a source is missing or of the wrong kind. Every delivered unit is counted as matched, excess or returned, every ordered unit as matched, open or canceled, and no line is both open and in excess. An order is marked open just when one of its lines is.
- *Proved:* a line lists every delivery note that has its product. All of its excess is put on those notes, latest first, and none carries more than the customer kept from it. The cause fits the figures and the notes.
- *Only tested:* that each document is counted just once and with all its lines, that a cancellation puts no excess on an earlier note, and the list of held documents with its reasons.

**3. Nothing is lost, changed or counted twice**
- *Proved:* an upload gets `number_reused` just when two different documents have one number. It answers 200 only after inserting each new document once, as it was sent.
- *Checked by the database:* a document is never changed or deleted, and no two have one id.
- *Only tested:* looking up the documents that are already stored, and that a document reads back as it was written.

**4. When a period closes**
- *Proved:* a period closes only if each device has no missing numbers, and has reported past the end or retired. A number only stops being missing when its document arrives, and `missing` lists just those that haven't, up to the device's highest. No report lowers that highest number, or counts for a time that's still to come.
- *Proved:* a device is retired only by a final report that's its latest and has its highest number. A higher number or a later ordinary report puts it back in use.
- *Checked by the database:* a period closes only if each device has reported past the end or retired, and has as many documents as its highest number.
- *Only tested:* loading and saving a device's progress, the list of blockers, and that a period which is ready does close.

**5. Closed periods**
- *Proved:* a new document that's dated in a closed period goes in the next period to close. Any other goes by its own date.
- *Checked by the database:* a closed period is never changed or deleted, and no document is added to one. A period can't close without a statement and a copy of as many pairs as then stand. From then on no row of that statement, its waiting list or its copy of the pairs is added, changed or deleted.
- *Only tested:* reading the latest period, listing a period's documents, which documents are on a waiting list, the statements of periods that had already closed, and that a draft is what a close would store.

**6. Decisions**
- *Proved:* no bill or collection takes what's billed plus what's to be collected above the line's excess. Excess that hasn't been billed can always be billed. Whatever has been billed beyond the excess is shown as due for credit.
- *Proved:* a credit is accepted just when it's for no more than is billed, or than is due for credit. It leaves what's to be collected as it was, and what it takes back beyond what was due is undecided again.
- *Proved:* if an upload's returns don't change the excess, they don't change what's to be collected. Whatever they take off the excess is no longer to be collected.
- *Checked by the database,* at each decision: a line's `billed` is its recorded bills less its credits, and never rises above its excess, or falls below both that and 0. A decision is never changed or deleted.
- *Only tested:* finding an upload's returns, that the rest of a collection stands after part of it comes back, that undecided excess can be collected, that `GET /excess` lists just the unsettled lines, and that a retry bills once.

**7. Who may do what**
- *Proved:* an upload's documents get the name of the device that was signed in.
- *Only tested:* signing in, who may call each route, that only a token's hash is stored, and that a device can't tell what the office has billed.

**8. Canceled orders**
- *Proved:* a canceled order's `matched` is the least that the customer has held at any time since the cancellation, but never less than 0 or more than was ordered.

**9. Missing numbers**
- *Proved:* a report or an upload that's otherwise good gets `too_many_missing` just when it would raise the device's highest number and leave over 100,000 missing. It then saves nothing.
- *Only tested:* finding which numbers have arrived, that a batch's own count as arrived, and the reply's `number`.

**10. What's invoiced**
- *Proved:* for each order and product, all that's been invoiced plus `unsettled` is what the customer has kept: what was delivered less what came back. All that's been invoiced is never more than they've kept, or more than 0 if too much came back. This holds for each order and not for each name, so after a pair changes, a credit note can go under another name than its invoice did.
- *Proved:* the calculation of one line's six figures follows the table under Statements.
- *Only tested:* that each line's calculation is given the right figures and bills. So it isn't proved that what's due gets invoiced rather than left `unsettled`, or that excess is invoiced only once the office has billed it.
- *Only tested:* which documents and decisions count in a period, that a close finds every order with something to show, and adding the orders up into items and pages.
- *Only tested:* that a pair changes an order's name and nothing else, and that nothing is invoiced again under a new name.

**11. Spellings**
- *Checked by the database:* no name is both a `spelling` and a `customer`.
- *Only tested:* which pairs get `chained`.

**12. Dates**
- *Proved:* no document is added to the register with a date outside the limits. A batch is refused for its dates only if a new document is outside them, and then nothing is saved. The check gives the right code, with just the numbers that it's for.
- *Only tested:* the order of the refusals, and that a stored document with such a date still counts.

**13. Filters**
- *Only tested:* that a filtered statement has just that customer's items, under either of their names, and that an empty or unknown parameter is refused.

**Requests at the same time**
- *Proved:* each of the service's own changes asks for one shared lock before it reads or writes. Only signing in and looking up an idempotency key come earlier. A device's token is looked up again under the lock, before its upload or report is saved.
- *Only tested:* that the lock holds the others off, that a replaced token fails that second lookup, and what happens in crashes and lost replies.

## The tests
`stet prove --thorough` checks the proofs, and `stet test --thorough --scripts` runs the tests.

src/comparing.tests draws runs of uploads, decisions, reports, pairs, closes and late documents. After each step it compares the reply, and the lists that the office sees, including statements and a draft, with a plain model. It also sends five steps at once, and looks for an order of them that explains the outcome. An upload, a bill and a close are each tried under simulated faults. test/fleet.py runs two real servers with twenty devices uploading at once, a period of 50,000 documents and 500 pairs, and the largest requests. src/long_work.tests counts the rows that a close reads, for drawn spreads of documents, and slow/closes.py times closes that Postgres's statistics misjudge.

## Timings
These were measured on four cores.

Twenty devices uploaded 200,000 documents, which were then read back, in under 40 seconds. An upload works out each order that it touches from all of that order's documents, which took 3 seconds for one with 800,000 delivered lines.

A period with 50,000 documents of 8 lines took up to 5 seconds to close, whether they were on one order or on 25,000, and however lately they'd been uploaded. A page of its statement took under 10 ms, and a page of its draft about 20 ms, even with 5,000 pairs of spellings. A pair took about 3 ms to record, and rewrites no order.

When a tenth of each such period's orders were left unsettled, a draft's page took 51 ms in the third period and 95 ms in the thirteenth. Reading the whole draft went from 32 seconds to 3 minutes.

A draft's page works out each of its orders in full and looks through each of its customers' lines. So it took 0.2 seconds when one customer had 200,000 different products, and up to 3 seconds when one order did. A page has all of its items' orders, and one with 400,000 took 2 seconds, or 6 as a draft.

An upgrade took about 20 seconds for 40,000 small orders and two very large ones. Each closed period that has no statement adds about as long as a close.

## Upgrading
Stop every copy of an earlier version before you start a new one.

Before it serves, a new version works out again each order that was stored by earlier rules, and the statement of each period that closed before there were statements. It carries on from where it was if it's interrupted, and later starts skip that work. A version from before either change then won't start on that database.

This is what an earlier copy does if it's left running.

- One with earlier rules answers 500 to any upload that touches an order.
- One from before there were statements answers 500 to a close.
- One from before there were spellings ignores them, and answers 500 to a close while any pair stands.
- One from before there were limits on dates stores a document with any date.
