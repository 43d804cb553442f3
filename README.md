# Delivery notes

An HTTP service on Postgres for a wholesaler whose drivers write orders, deliveries and returns offline, and upload them days later in any order. It holds each document until its source appears, matches the lines, and sets any excess apart for the office to bill or collect. It shows the open orders, and the uploads that are preventing a period's close.

## Running it
Build it with `stet build`, which writes tmp/main. It needs Postgres 14 or later, and creates its own tables. Several copies can share one database.

    export OFFICE_TOKEN=$(openssl rand -hex 16)
    DATABASE_URL=postgres://localhost/wholesale tmp/main

It listens on 127.0.0.1:8080, unless `HOST` and `PORT` say otherwise. Set `HOSTS` to the names that it's called by. To try it on a development database, run `kit/bin/with-database tmp/main` instead.

## An example
Two drivers fill the same order, and one of the deliveries is uploaded before the order is.

```sh
api() { token=$1 path=$2; shift 2; curl -s "127.0.0.1:8080$path" -H "Authorization: Bearer $token" "$@"; echo; }
VAN1=$(api $OFFICE_TOKEN /devices --json '{"name": "van1"}' | cut -d'"' -f4)
VAN2=$(api $OFFICE_TOKEN /devices --json '{"name": "van2"}' | cut -d'"' -f4)

api $VAN2 /documents --json '{"documents": [
  {"number": 1, "at": "2026-12-30T15:00:00Z", "kind": "delivery", "order": "van1-1",
   "signed_by": "Yanet", "lines": [{"product": "rice", "quantity": 10}]}]}'
api $OFFICE_TOKEN /held     # van2-1, with "reason":"source_missing"

api $VAN1 /documents --json '{"documents": [
  {"number": 1, "at": "2026-12-28T14:00:00Z", "kind": "order", "customer": "Bodega Sol",
   "lines": [{"product": "rice", "quantity": 10}, {"product": "oil", "quantity": 4}]},
  {"number": 2, "at": "2026-12-29T16:00:00Z", "kind": "delivery", "order": "van1-1",
   "signed_by": "Raúl", "lines": [{"product": "rice", "quantity": 6}]}]}'
api $VAN1 /orders           # 4 of oil are open
api $OFFICE_TOKEN /excess   # 6 of rice, with "cause":"double_filled", on the note van2-1
api $OFFICE_TOKEN /decisions -H 'Idempotency-Key: invoice-881' \
  --json '{"order": "van1-1", "product": "rice", "action": "bill", "quantity": 6}'

api $VAN1 /reports --json '{"at": "2027-01-02T09:00:00Z", "last_number": 2}'
api $VAN2 /reports --json '{"at": "2027-01-02T09:00:00Z", "last_number": 2}'
api $OFFICE_TOKEN '/blockers?ends_at=2027-01-01T05:00:00Z'   # van2's number 2 is missing
api $VAN2 /documents --json '{"documents": [{"number": 2, "at": "2026-12-31T12:00:00Z", "kind": "void"}]}'
api $OFFICE_TOKEN /periods --json '{"ends_at": "2027-01-01T05:00:00Z"}'
```

## Documents
Each device numbers all of its documents in one series, from 1. A document's id is the device's name and that number, as in `van1-17`. Every document has a `number`, a `kind`, and `at`, the time by the device's clock. A line is a `product` and a whole `quantity`.

| `kind` | Its other fields |
|-|-|
| `order` | `customer`, `lines` |
| `cancellation` | `order` |
| `delivery` | `order`, `signed_by`, `lines` |
| `return` | `delivery`, `lines` |
| `void` | None. It accounts for a spoiled or skipped number |

An upload has at most 1,000 documents and 2 MB, and a document at most 1,000 lines. A device should keep each document until an upload that has it gets a 200, and may always send it again.

## Routes
Every caller sends a bearer token. A list comes as `items`. If it has a `next`, pass that as `after` for the next 100. An error is `{"error": …}`, often with a `code`.

| Route | Caller | What it does |
|-|-|-|
| `POST /documents` | A device | Stores a batch, whole or not at all. 409 `number_reused` lists any numbers that belong to different documents |
| `POST /reports` | A device | Says that as of `at` it has used no number above `last_number`, and with `is_final` that it never will. The reply has its `missing` numbers |
| `GET /orders`, `GET /orders/:id` | Either | The open orders, oldest first, or any one order. Each line has `ordered`, `delivered`, `returned`, `matched`, `excess`, `open`, `canceled` and `over_returned` |
| `POST /devices`, `POST /devices/:name/token` | The office | Registers a device, or replaces its token. The token is shown once |
| `GET /devices` | The office | How far each device has reported, and its missing numbers |
| `GET /documents`, `GET /documents/:id` | The office | Documents as they were written. Filter by `device`, by a closed `period`'s id, or by `late=true` |
| `GET /held` | The office | Documents that don't count yet, each with a `reason`: `source_missing`, `source_held` or `wrong_source` |
| `GET /excess` | The office | Lines with something `undecided`, `to_collect` or `to_credit`, each with its `deliveries`. An excess has a `cause`: `double_filled`, `over_delivered`, `after_cancellation` or `not_ordered` |
| `POST /decisions`, `GET /decisions` | The office | Records that part of a line is to `bill`, `collect` or `credit`, which needs an `Idempotency-Key` header, or lists those records. Filter by `order` |
| `GET /blockers?ends_at=…` | The office | The devices that are preventing a close, each with `needs_report` and its `missing` numbers |
| `POST /periods`, `GET /periods` | The office | Closes the period that runs up to `ends_at`, or lists the closed ones. 409 `blocked` has the blockers |
| `GET /healthz` | Anyone, with no token | Whether the server is up |

NOTES.md has the finer rules, and the questions that the spec left open.

## What's proved, and what's tested
**Proved,** for all inputs, of the calculations:
- An order's documents give the same figures in whatever order they're listed. Every delivered unit is counted as matched, excess or returned, every ordered unit as matched, open or canceled, and no line is both open and in excess.
- A bill or a collection never takes the total of the two above the line's excess, and excess that hasn't been billed always can be. Whatever has been billed beyond the excess is shown as due for credit.
- A device's complete run of numbers only grows over numbers that have arrived. No report lowers its highest number, or counts for a time that's still to come.
- The route that closes a period does so only if each device that it read is complete, and has reported past the end or retired.
- Each of the service's own writes comes after its transaction has taken the lock that they all share, and that transaction reads nothing before it asks for the lock.

**Checked by the database on every write:** a document or a closed period is never changed or deleted, and no document is added to a closed period. A period closes only if each device has reported and has as many documents as its highest number.

**Only tested:** finding an order's documents and holding the rest (against a plain model, with generated documents in random order), the excess's cause and which notes carry it, the ranges of missing numbers, repeated uploads, who may call each route, the SQL and the JSON, and what happens in races, crashes and lost replies. test/fleet.py runs two real servers with twenty devices uploading at once, and the largest requests.

**Size.** On four cores, twenty devices uploaded 200,000 documents, which were then read back, in under 40 seconds. An upload works out each order that it touches from all of that order's documents, which took 3 seconds for one with 800,000 delivered lines. A request may compute for 5 seconds, so a device whose batch fails with a 5xx should try again with smaller ones.
