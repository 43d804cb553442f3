# Notes

## Open questions about the spec
None.

## Rules that must always hold
1. The same documents give an order the same figures, including its open quantities and its excess, in whatever order they arrive and whichever version stored them.
2. A signed delivery is never discarded because it exceeds an order. Until its order arrives it's shown as held, and then every unit that the customer has kept is either matched or shown as excess.
3. A document that was accepted is never lost, changed or counted twice, however often it's uploaded.
4. A period closes only when every device has reported past its end with no missing numbers.
5. A closed period's documents, statement and waiting list never change, whatever is uploaded, decided or upgraded later. The statement and its filter go by the pairs that stood at its close.
6. No excess stands billed or to be collected twice, and the office is told when it has billed too much. A credit never takes back more than is billed or due for credit.
7. A device writes only under its own name and by its current token, and only the office bills, collects, closes, reads a statement, or reads or changes the list of spellings.
8. A canceled order never has more matched than the customer held at any time since the cancellation.
9. No request takes a device's missing numbers above 100,000, or further above it, and a refused one leaves no trace.
10. Nothing is invoiced twice or dropped, whatever the pairs of spellings say, since a pair changes whose order it is and never its quantities. For each order and product, all `to_invoice` so far plus the latest `unsettled` is what was delivered less what came back, by the documents that count. All `to_invoice` so far is never more than the customer has kept. What they've kept never counts as less than nothing, so an over-return lowers the invoice only once the office has credited it.
11. No name is ever both a `spelling` and a `customer` in the list.
12. No new document is stored with a date before 2020, or over 24 hours ahead of the server's clock, and a refused batch leaves no trace.
13. A filtered statement never shows another customer's items.

## Other rules
- There's one wholesaler. Any device may read, deliver or cancel any order, and take back any delivery.
- The office writes no documents under its own token. It registers a device for its desk, which has to report like the others.
- For a lost device, the office replaces the token, uploads the paper copies or voids under it, and sends its final report.
- A batch that has a NUL character in a name or a product, or a date before 4714 BC, gets a 400 that names the document, since Postgres can't store those.
- A refusal's `numbers` are in the order of the batch.
- A return comes off any excess first, whichever of the order's deliveries it names. The rest of it reopens the order, or if that's canceled, shrinks it for good.
- A cancellation is for the whole order. If there are several, the earliest counts. It affects the deliveries that are dated after it, by the devices' own clocks and never by when they were uploaded. One dated at the same instant still fills the order.
- On a canceled order, documents with the same time count together, so an exchange makes no excess if it's written with one time, or with its delivery first. A return counts as no earlier than the delivery that it names, whatever its own date.
- A tie in time goes by the device's name and then the number, both among an item's orders and when an excess is put on the latest deliveries.
- A collection is done by the returns that are matched after it, as far as they lower the line's excess. It's called off if that excess ends in another way, as by a new version's rules.
- When a new version's rules change an order's figures, the difference goes in the next statement, and a bill whose excess has gone is due for credit.
- A decision's idempotency key lasts a day.
- A period includes its start and not its end, so a report dated exactly at the end is enough. It can't end in the future.
- Every registered device has to report, even one that has written nothing or was registered after the period's end.
- The office can't write off a missing number, so a device that skips numbers, or reports too high a one, has to upload a `void` for each.
- A final report retires its device, which then counts as past every period's end, though its numbers still have to be complete. It does so only if it's the latest both by its date and by the time that it counts for. A higher number, or any other report that's the latest by either, puts the device back in use. Of two with the same date, the last to arrive counts.
- A report that's dated over five minutes ahead of the server's clock gets 409 `clock_ahead`. One that's less far ahead counts as made now.
- A statement matches each order from just the documents of its period and earlier ones. One whose source isn't among those waits for the first period that has its whole chain, so one with a source of the wrong kind is on every waiting list.
- A decision counts from the first period that closes after it was recorded. For a period that closed before there were statements, that goes by the decision's `at` and the period's `closed_at`.
- Each page of a draft is worked out when it's asked for, so an upload or a decision between two pages shows only in the later one. A pair that changes between them can move an order to a page that's already been read, or to one that's still to come.
