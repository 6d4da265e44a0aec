# Notes

## Open questions
- **Should the desk record that a refund has been paid?** It only reminds the agent, once, when they record the return. If their connection is down for over 30 seconds just then, there's no reminder, yet the desk says "Refunded" and the customer is mailed that it's coming. A tray of refunds to pay would close that gap.
- **Who are notes private from?** They're taken to be private from customers, and shared among the agents, so that any of them can pick up a case.
- **Which is the middle of an even number of sizes?** The larger of the two, since a slightly loose ring can be worn and a stuck one can't.
- **Can a mistaken report be put right?** One wrong tap would otherwise close a finger for good. So a report can be crossed out. It stays on record, but its size no longer counts as found tight or loose, so it can be suggested again, which the brief's "always" doesn't allow for. Customers can do that alone, until the ring is exchanged or refunded. It could take an agent instead.
- **What if a ring fits?** The brief has only tight, loose and both, so "fits well" was added. A size that's known to fit, and isn't ruled out, is suggested ahead of the middle one.
- **What if a ring that didn't fit is later said to fit?** The customer is told to keep it, and nothing is on offer. But the earlier report still rules out its size, so the same screen can say "No size is left" and "This one's a keeper". The later report could overrule the earlier, or the offer could stand.
- **Where do rings come from?** There's no link to the shop, so customers register their rings by serial number, and the agent checks the order before approving. Only that check stops one ring from being exchanged under two made-up numbers. Anyone can also take a number that isn't theirs, and an agent has to free each one by hand. The desk records a shipment or a refund, but doesn't send parcels or money.
- **May anyone find out that a serial number is taken?** They can, by trying to register it, as often as they like. So someone who knows a replacement's number can tell that it's been sent, though not to whom. Hiding that needs the shop's list of orders.
- **What if an agent mistypes a replacement's serial number?** It can't be corrected, since an approval is final. They can leave a note. The ring's real number is then free to register, so that one ring can lead to two exchanges unless an agent notices. Typing it twice, or a way to correct it, would help.
- **Is a returned ring ever sent out again?** It can't be, since its serial number stays taken.
- **Should an unreturned ring block the next exchange?** For now the agent is warned, and decides. That goes for a refund of its replacement too.
- **May an agent also have a customer's account?** Anyone can join, so an agent with a second address can approve their own refund. Only a second agent's approval would stop that.
- **Should a note that's being typed survive a reload?** It's kept off the agent's device, since it's private, so a reload loses it with no warning.
- **How much may one customer save?** Anyone can join, so a file is full at 1,000 lines of history, for good. The longest search on all ten fingers, with a slip and a decline for every ring, takes 330. A shop that handles many people's rings would need a higher limit, or one that an agent can raise.
- **Which sizes are made?** Whole sizes from 6 to 13 are assumed.

## Rules that always hold
Sizes
- A suggested size is larger than every size that I found tight on that finger, and smaller than every size that I found loose on it. A size that was both counts as each, so it leaves no size for that finger.
- What I found on one finger never changes the suggestion for another.
- I'm told that no size remains only when that's so.
- An exchange is approved only for a size that can still fit, going by all that I've reported by then.
- A refund is approved only when no size remains for the finger.
- A ring is exchanged or refunded only once I've reported that it didn't fit, and I can't then take that back.
- I report only on my own rings, and a report has its ring's size.
- What I've reported is never lost or rewritten. It can only be crossed out.

Rings
- Each ring leads to only one exchange or refund, even if two agents answer together. An approval is never changed or undone.
- I get just what I asked for, and only I can ask or withdraw.
- A replacement comes only from an approved exchange. It's mine, and in the approved size.
- A ring's owner, size and finish never change.
- A return is recorded once, and only for a ring that was exchanged or refunded.
- The history is only ever added to, and each change to my rings or reports adds to it.

People
- A visitor sees nothing but the way to sign in or join.
- A customer sees only their own rings, reports and requests. They register rings, report how they fit, and make or withdraw requests.
- An agent sees every customer, and the history of who did what. They approve or decline requests, record returns, cross out reports, remove rings that were registered by mistake, and keep notes. They can also invite and disable customers.
- An admin is an agent who also gives out roles.
- No agent answers their own request, or records their own return.
- Nobody can read the notes about themselves, or tell that there are any, even if they're an agent. Only a note's author can change or delete it.

## Other rules
- A serial number has 6 to 16 letters and digits, whatever their case, and spaces and hyphens are ignored. Each can be registered once, so anyone can find out that one is taken.
- An exchange or a refund is on offer only if that ring's own latest report on the finger says that it didn't fit, and so does the latest on any ring of that size. Customers can't choose another size.
- Reporting the same thing twice in a row is saved once.
- A customer can cross out a report until its ring is exchanged or refunded. After that only an agent can.
- If the reports change so that something else is on offer, a waiting request is outdated and can't be approved. A new request for a ring replaces the one that's waiting.
- Once a customer's file is full, they can read it but can't change it. Agents can still answer, correct and record returns in it.
- A decline needs a reason, which the customer reads. They can ask again.
- An agent enters the replacement's serial number when approving. It has the old ring's finish.
- An old ring is due back 30 days after the approval, by the date in Helsinki. It's overdue from the next day, and is still taken.
- A refund is paid once the ring is back. The agent is reminded then, and pays it elsewhere.
- A ring that was registered by mistake can be removed if no request is waiting and its reports are crossed out. Neither ring of an exchange can be, and nor can a refunded one.
- Up to three other fingers are proposed. Those where the ring's own size may fit come first: any that it's known to fit, then slimmer ones for a tight ring or thicker ones for a loose ring.
