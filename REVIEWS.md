# Reviews

## 2027-01-09, at 38ecb83
**No bug found.** Everything below was tried on the built server, with Postgres 15.

### What was tried
- **A separate model.** 180 random runs of uploads in any order, wrong sources, late documents, decisions, pairs and about 1,700 closes. Open orders, excess, held documents, drafts, statements, waiting lists and filters all agreed with it, in pages as small as 1. Sixty of the runs began on the build at 88f3f6d, from before statements, and were upgraded partway.
- **Odd input.** Nanoseconds, a leap second, and years from -5000 to 12000. Names of 200 emoji, control characters, quotes and `NULL`, in uploads, pairs, filters and cursors. Bad cursors and limits, and a reused idempotency key.
- **Callers.** Every route with no token, a wrong one and a device's. A token that was replaced.
- **Races and crashes,** with two servers for the races: pairs that would chain, repeated uploads, 20 bills of one excess, six closes at once, and a pair changing during drafts and a close. The server was killed during uploads and closes, which were then sent again.
- **Size.** Periods of 50,000 documents, with up to 2,000 pairs or 181,000 items, closed in under 7 s. The slowest list took 33 s for all 200 of its pages. A device filled 100,000 missing numbers in 4 s. A batch that took one order to 400,000 products got the 500 that README.md describes, and a smaller upload and a close then worked.
- **Not tried:** a database whose default collation isn't `C`. The development database's is `C`, and its user can't create another.

### For the owner to decide
Each follows the rules as they're written, but could cost someone money. Worst first. All lines are rice, and days are in December 2026.

1. **A document with a date far ahead misses its invoice, and nothing flags it.** Sol orders 10 on the 1st, and the delivery of 10 is dated 2062 by mistake. The device reports both numbers as of 31 December 2026, and the period closes. The order shows as filled, but the statement is empty, and so is a draft to 2030. The delivery isn't waiting, held or late, and its date can't be corrected. If it's a return that's dated 2062, Sol is invoiced for all 10 and gets no credit note. Should such a document be refused, flagged, or counted by the time that it arrived?
2. **A credit note can go to another customer than the invoice did.** `sol` gets 5, and period 1 closes while a mistaken pair gives `sol` to `Luna`. The office corrects that to `Sol`, and the next statement is empty. The 5 then come back, and `Sol` gets `to_invoice` -5. So Luna was invoiced for 5 that went to Sol, and Sol is credited for 5 that were never on its invoice. NOTES.md says that a pair moves nothing that's been invoiced. Should changing one move it?
3. **A closed statement's filter ignores a later pair.** Period 1 closes with 5 for `sol`, and the office then records `sol` to `Sol`. `customer=Sol` finds nothing in that statement, though the ticket says that the filter takes either spelling. This is the open question in NOTES.md.
4. **A new excess can be invoiced without the office seeing it.** An order of 10 gets 15, the office bills 5, and the period closes. The 5 come back, and statement 2 takes them off, so the office doesn't record the credit that `GET /excess` asks for. Another driver then brings 5 more. `GET /excess` is now empty, and statement 3 has `billed` 5. The totals are right, but nobody chose to bill that delivery rather than collect it.
5. **A mistyped source or product can't be put right by the office.** A delivery that names another delivery as its order stays held, and a close goes ahead without it. Ten of `Rice` delivered on an order for `rice` are excess, and the order stays open, so a second driver may fill it. Both show in the office's lists, and both are in NOTES.md.

## 2027-01-09, second review, at 438e73c
**One bug found: a close can take minutes, and stops all writes meanwhile.** I saw no wrong figure and no lost data. Everything below was tried on the built server, with Postgres 15 on its default settings.

### Bug 1. A close takes up to 11 minutes if the deliveries are, or lately were, on just one or two orders
All documents have 8 lines unless it says otherwise, and nothing was done to the database by hand.

**Input A: a standing order.** On a new database, upload one order (`desk-1`, for 1,000,000 of each of 8 products) and 49,999 deliveries of 1 of each on it, from five vans, in batches of 1,000. Every device reports. Wait 75 s, which lets Postgres gather its statistics by itself, and then `POST /periods`.

**Input B: ordinary orders, just after a small start.** On a new database, upload one order and 60 deliveries on it, of one line each. Wait until Postgres has statistics for the table `document`, which takes about a minute. Then upload 24,969 ordinary orders for 2,000 customers, with one delivery each, report, and close at once, before those statistics are renewed.

**The right answer** is a close within seconds. The statements ticket requires a period of 50,000 documents of 8 lines to close, README.md gives 5 to 20 seconds for that, and NOTES.md says that an order may grow to any size. A's draft took 0.6 s, and a period like B's closed in 8 s when I first waited a minute.

**What it did.** Each close got its 201 in the end.

| Input | The close took |
|-|-|
| A | 645 s, on a busy machine |
| A, with the deliveries spread over two orders | 640 s, likewise |
| A's next period, which had just one new delivery on that order | 443 s |
| A, with 20,000 documents | 38 s |
| B | 260 s |

During A's close, a device's report and its upload each waited 30 s and got 503. Reads still worked.

It's a narrow case. With the same deliveries on 3, 5 or 30 orders, or on two large orders beside 20 small ones, the close took about a second.

### What else was tried
- **A year of history.** Twelve closed periods of 50,000 documents each. Uploads stayed as fast, each close took 5 to 13 s, and the lists of orders, excess, a period's documents and its statement were each read to the end in under 8 s.
- **Upgrades and restores.** Twelve random runs of four periods gave the same statements and lists as on a plain database when they began on each of four earlier builds (0f82862, e10794d, 42eefcc, eb17f60), and when the database was dumped and restored before each close. Old copies that were left running got the 500s that README.md describes.
- **Database settings.** The same runs agreed when the role's defaults were Havana time, another date style and serializable transactions, and when the columns of document ids and products had a Spanish collation. **Still not tried:** a whole database with such a default, and so customers' and devices' names under one.
- **Faults in a close.** A caller that hung up, connections that were cut, drafts read on a second copy, and 60 writes waiting. Each period closed whole or not at all. A copy that froze in a close held up the other's writes for 60 s, and then they went on.
- **Slow links.** Uploads at 300 bytes a second, and with a pause of 45 s, were stored and held up nobody.
- **Odd JSON and filters.** Unknown and repeated fields, lines on a cancellation, fractions, half a surrogate pair and dates with no zone all got 400. Names with outer spaces, `+`, `&`, `%` or combining accents were each found by their own filter alone.

### For the owner to decide
These are besides the five above. None breaks a written rule. Worst first.

1. **A bill that's made by mistake can't be taken back.** An order of 10 gets 15, and the office bills the 5 where it meant to collect them. A `credit` or a `collect` of 5 then gets 409 `too_much`, even before the close. The line has left `GET /excess`, and the statement invoices 15. Should the office be able to undo a bill?
2. **A clock that has reset hides an excess, or undoes an invoice.** A document may be dated long before its own order. Sol orders 10 on 1 December and cancels on the 2nd, and a van whose clock says 2000 then delivers 10. They're matched and invoiced, and aren't shown as excess, held or late. The other way round, Sol is invoiced for 6 of an order of 10, and that van then cancels the rest. The next statement has `to_invoice` -6, and the 6 show as excess, to be billed again. Should a document that's dated before its order be flagged?
3. **An empty filter gives everyone's statement.** `GET /periods/1/statement?customer=` lists every customer's items. So does a draft with an empty or misspelled parameter, such as `costumer=Sol`. A script that makes one invoice for each request could put them all on one. Should those get 400?
4. **A draft gets slower as the history grows.** With 50,000 documents a period, and a tenth of the orders left unsettled, a page took 19 ms in the first period, 51 ms in the third and 95 ms in the thirteenth. Reading all of it went from 32 s to 3 minutes. README.md gives only the 20 ms.
