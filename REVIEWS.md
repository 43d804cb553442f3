# Reviews

## 2027-01-09, at 38ecb83
**No bug found.** Everything below was tried on the built server, with Postgres 15.

### What was tried
- **A separate model.** 180 random runs of uploads in any order, wrong sources, late documents, decisions, pairs and about 1,700 closes. Open orders, excess, held documents, drafts, statements, waiting lists and filters all agreed with it, in pages as small as 1. Sixty of the runs began on the build at 88f3f6d, from before statements, and were upgraded partway.
- **Odd input.** Nanoseconds, a leap second, and years from -5000 to 12000. Names of 200 emoji, control characters, quotes and `NULL`, in uploads, pairs, filters and cursors. Bad cursors and limits, and a reused idempotency key.
- **Callers.** Every route with no token, a wrong one and a device's. A token that was replaced.
- **Races and crashes,** with two servers for the races: pairs that would chain, repeated uploads, 20 bills of one excess, six closes at once, and a pair changing during drafts and a close. The server was killed during uploads and closes, which were then sent again.
- **Size.** Periods of 50,000 documents, with up to 2,000 pairs or 181,000 items, closed in under 7 s. The slowest list took 33 s for all 200 of its pages. A device filled 100,000 missing numbers in 4 s. A batch that took one order to 400,000 products got the 500 that README.md describes, and a smaller upload and a close then worked.
- **Not tried:** a database whose default collation isn't `C`. The development database's is `C`, and its user can't create another.

### For the owner to decide
Each follows the rules as they're written, but could cost someone money. Worst first. All lines are rice, and days are in December 2026.

1. **A document with a date far ahead misses its invoice, and nothing flags it.** Sol orders 10 on the 1st, and the delivery of 10 is dated 2062 by mistake. The device reports both numbers as of 31 December 2026, and the period closes. The order shows as filled, but the statement is empty, and so is a draft to 2030. The delivery isn't waiting, held or late, and its date can't be corrected. If it's a return that's dated 2062, Sol is invoiced for all 10 and gets no credit note. Should such a document be refused, flagged, or counted by the time that it arrived?
2. **A credit note can go to another customer than the invoice did.** `sol` gets 5, and period 1 closes while a mistaken pair gives `sol` to `Luna`. The office corrects that to `Sol`, and the next statement is empty. The 5 then come back, and `Sol` gets `to_invoice` -5. So Luna was invoiced for 5 that went to Sol, and Sol is credited for 5 that were never on its invoice. NOTES.md says that a pair moves nothing that's been invoiced. Should changing one move it?
3. **A closed statement's filter ignores a later pair.** Period 1 closes with 5 for `sol`, and the office then records `sol` to `Sol`. `customer=Sol` finds nothing in that statement, though the ticket says that the filter takes either spelling. This is the open question in NOTES.md.
4. **A new excess can be invoiced without the office seeing it.** An order of 10 gets 15, the office bills 5, and the period closes. The 5 come back, and statement 2 takes them off, so the office doesn't record the credit that `GET /excess` asks for. Another driver then brings 5 more. `GET /excess` is now empty, and statement 3 has `billed` 5. The totals are right, but nobody chose to bill that delivery rather than collect it.
5. **A mistyped source or product can't be put right by the office.** A delivery that names another delivery as its order stays held, and a close goes ahead without it. Ten of `Rice` delivered on an order for `rice` are excess, and the order stays open, so a second driver may fill it. Both show in the office's lists, and both are in NOTES.md.
