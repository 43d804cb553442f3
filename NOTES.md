# Notes

## Open questions about the spec
The spec is silent on each of these. What the service does today follows the question.

- **Does a return reopen an order?** Yes, unless the order is canceled. It comes off any excess first, whichever of the order's deliveries it names.
- **Which deliveries does a cancellation affect?** Those dated after it, by the devices' own clocks, and never by when they were uploaded. One dated at the same instant still fills the order.
- **Does a missing number that's dated after a period hold up its close?** Yes, since nobody knows the date of a document that hasn't arrived. The office can't override that, so a device that skips numbers has to upload a `void` for each.
- **Does a held document hold up a close?** No. Its source may never exist, and the spec names only reports and numbers.
- **May the office correct a document that names the wrong source?** No. It stays in the held list, where the office can read it, and a device writes a new one.

## Rules that must always hold
1. The same documents give the same open quantities and the same excess, in whatever order they arrive.
2. A signed delivery is never discarded because it exceeds an order. Every unit that a customer holds is either matched to the order or shown as excess.
3. A document that was accepted is never lost, changed or counted twice, however often it's uploaded.
4. A period closes only when every device has reported past its end with no missing numbers.
5. The documents of a closed period never change.
6. The office never bills or collects the same excess twice, and is told when it has billed too much.
7. A device writes only under its own name, and only the office bills, collects or closes.

## Other rules
