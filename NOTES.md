# Notes

## Open questions about the spec
None.

## Rules that must always hold
1. The same documents give an order the same figures, including its open quantities and its excess, in whatever order they arrive and whichever version stored them.
2. A signed delivery is never discarded because it exceeds an order. Until its order arrives it's shown as held, and then every unit that the customer has kept is either matched or shown as excess.
3. A document that was accepted is never lost, changed or counted twice, however often it's uploaded.
4. A period closes only when every device has reported past its end with no missing numbers.
5. A closed period's documents, statement and waiting list never change, whatever is uploaded, decided or upgraded later. The statement and its filter go by the pairs that stood at its close.
6. No excess stands billed or to be collected twice, and the office is told when it has billed too much. A credit never takes back more than is billed or due for credit.
7. A device writes only under its own name and by its current token, and only the office bills, collects, closes, reads a statement, or reads or changes the list of spellings.
8. A canceled order never has more matched than the customer held at any time since the cancellation.
9. No request takes a device's missing numbers above 100,000, or further above it, and a refused one leaves no trace.
10. Nothing is invoiced twice or dropped, whatever the pairs of spellings say, since a pair changes whose order it is and never its quantities. For each order and product, all `to_invoice` so far plus the latest `unsettled` is what was delivered less what came back, by the documents that count. All `to_invoice` so far is never more than the customer has kept. What they've kept never counts as less than nothing, so an over-return lowers the invoice only once the office has credited it.
11. No name is ever both a `spelling` and a `customer` in the list.
12. No new document is stored with a date before 2020, or over 24 hours ahead of the server's clock, and a refused batch leaves no trace.
13. A filtered statement never shows another customer's items.

## Other rules
- There's one wholesaler. Any device may read, deliver or cancel any order, and take back any delivery.
- The office writes no documents under its own token. It registers a device for its desk, which has to report like the others.
- For a lost device, the office replaces the token, uploads the paper copies or voids under it, and sends its final report.
- Lines are matched by product, spelled exactly alike. A product's lines on one document add up.
- An order may grow to any size.
- The office can't correct a document that names the wrong source. It stays in the held list, and a device writes a new one.
- A batch that has a NUL character in a name or a product, or a date before 4714 BC, gets a 400 that names the document, since Postgres can't store those.
- A refusal's `numbers` are in the order of the batch.
- A return reopens an order, unless that's canceled. It comes off any excess first, whichever of the order's deliveries it names.
- A cancellation is for the whole order. If there are several, the earliest counts. It affects the deliveries that are dated after it, by the devices' own clocks and never by when they were uploaded. One dated at the same instant still fills the order.
- A canceled order covers only the least that the customer has held of each product from the cancellation on, and never more than was ordered or less than nothing. So a later return comes off any excess first, and the rest of it shrinks the order for good.
- Documents with the same time count together, so an exchange on a canceled order makes no excess if it's written with one time, or with its delivery first. A return counts as no earlier than the delivery that it names, whatever its own date.
- An excess is put on the latest deliveries, less what came back from each. A tie goes by the device's name and then the number.
- A line is `double_filled` if the customer holds more than was ordered, from the deliveries of two or more devices.
- What comes back beyond all that was delivered is `over_returned`, and is due for credit.
- A decision never changes a line's figures. Goods that are to be collected may be billed instead.
- A collection is done by the returns that are matched after it, as far as they lower the line's excess. It's called off if that excess ends in another way.
- When a new version's rules change an order's figures, its bills stay as they were recorded, so one whose excess goes is due for credit. A collection whose excess goes is called off.
- A decision's idempotency key lasts a day.
- A period includes its start and not its end, so a report dated exactly at the end is enough. It can't end in the future, or be reopened.
- Every registered device has to report, even one that has written nothing or was registered after the period's end.
- Any missing number holds up a close, since nobody knows the date of a document that hasn't arrived. The office can't write one off, so a device that skips numbers, or reports too high a one, has to upload a `void` for each.
- A held document doesn't hold up a close.
- A device's final report counts as past every period's end, though its numbers still have to be complete. A later report or a higher number puts it back in use.
- A report that's dated over five minutes ahead of the server's clock gets 409 `clock_ahead`. One that's less far ahead counts as made now.
- A final report retires a device only if it's the latest both by its date and by the time that it counts for. Any other report that's the latest by either puts the device back in use. Of two with the same date, the last to arrive counts.
- A document that's dated in a closed period counts in its order's figures, is marked `is_late`, and goes in the next period to close.
- A statement matches each order from just the documents of its period and earlier ones. One whose source isn't among those waits for the first period that has its whole chain, so one with a source of the wrong kind is on every waiting list.
- A decision counts from the first period that closes after it was recorded. For a period that closed before there were statements, that goes by the decision's `at` and the period's `closed_at`.
- When a new version's rules change an order's figures, the difference goes in the next statement.
- In a statement's item, orders with the same time go by the device's name and then the number.
- Each page of a draft is worked out when it's asked for, so an upload or a decision between two pages shows only in the later one. A pair that changes between them can move an order to a page that's already been read, or to one that's still to come.
- A pair moves nothing that's already been invoiced. An order's later figures, including a credit note, go under the name that it has when their period closes.
