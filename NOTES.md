# Notes

## Open questions
None.

## Rules that always hold
Sizes
- A suggested size is larger than every size that I found tight on that finger, and smaller than every size that I found loose on it, with a ring or with the sizing kit. A size that was both counts as each, so it leaves no size for that finger. A report that's crossed out no longer counts, so its size can be suggested again.
- Asking for the neighboring size never changes what's suggested.
- What I found on one finger never changes the suggestion for another.
- I'm told that no size remains only when that's so.
- I'm never told to keep a ring, or that it fits, while a report that counts rules out its size on that finger.
- An exchange is approved only for a size that can still fit, going by all that I've reported by then.
- A refund is approved only when no size remains for the finger.
- A ring is exchanged or refunded only once I've reported that it didn't fit, and I can't then take that back. Kit reports alone never get a ring exchanged or refunded, and I can't take back one that an approval has counted.
- I report only on my own rings or on the kit, and a report on a ring has that ring's size. One that I made on one size is never saved for another.
- What I've reported is never lost or rewritten. It can only be crossed out.

Rings
- Each ring leads to only one exchange or refund, even if two agents answer together. An approval is never changed or undone.
- I get just what I asked for, and only I can ask or withdraw. I can always withdraw a request that's waiting.
- My waiting request is replaced only when I press another choice, and then with the message that I see in the field.
- A replacement comes only from an approved exchange. It's mine, and in exactly the size that I asked for, which is either the suggested size or one size from my ring's.
- A serial number that was typed for one size is never saved for another.
- A ring's owner, size and finish never change.
- A return is recorded once, and only for a ring that was exchanged or refunded.
- A refund whose ring is back stays in To pay until it's recorded as paid. That happens once, even if two agents record it together, and is final. Only then is its case closed, and counted as refunded.
- A payment is never recorded before the ring is back, or for an exchange.
- The history is only ever added to, and each change to my rings, reports or kit orders adds to it.

Kit orders
- Only I can order a kit for myself, or withdraw my order. One order of mine can wait at a time, and I can always withdraw it.
- Each order is answered at most once, even if two agents answer together. An answer or a withdrawal is final, and is only for the order that was on screen.
- Only I and the agents see my address.
- An order neither holds up nor changes any request.

People
- A visitor sees nothing but the way to sign in or join.
- A customer sees only their own rings, reports, requests and kit orders. They register rings, report how those and the kit fit, and make or withdraw requests and orders.
- An agent sees every customer, and the history of who did what. They approve or decline requests, record returns and payments, answer kit orders, cross out reports, remove rings that were registered by mistake, and keep notes. They can also invite and disable customers.
- An admin is an agent who also gives out roles.
- No agent answers their own request or order, or records their own return or payment.
- Nobody can read the notes about themselves, or tell that there are any, even if they're an agent. No note reaches them by mail either: each letter is the same with notes or without, and a note sends none. Only a note's author can change or delete it.
- A note stays where the agents can read it until its author deletes it.

## Other rules
- Rings come in whole sizes from 6 to 13.
- The middle of an even number of sizes is the larger of the middle two.
- A ring can also be reported as fitting well. Of the sizes that remain, the suggestion is the one that last fitted as a real ring, or else the one that last fitted in the kit, or else the middle one. That takes no ring.
- Customers register their own rings, on trust. Only the agent's check of the order stops a made-up number, and an agent frees one that the wrong person has taken.
- Reports are on trust too. One ring can be registered again under a look-alike number, and a report on a made-up ring can turn an exchange into a refund. The customer can then cross that out and remove the ring, though the file still shows both.
- A serial number has 6 to 16 letters and digits, whatever their case, and spaces and hyphens are ignored. Each can be registered once, so anyone can find out that one is taken, and a returned ring isn't sent out again.
- A search on the desk or People ignores hyphens in a serial number, or in part of one, but not in a name or an email address. A hyphen that stands alone is ignored only beside part of the row's serial number.
- An exchange or a refund is on offer only if that ring's own latest report on the finger says that it didn't fit, and so does the latest on any ring of that size. Kit reports only change which offer it is.
- When an exchange is on offer, a customer can ask for the neighboring size instead, if that can still fit. It's one larger if the ring's own latest report on the finger says tight, and one smaller if it says loose. No other size can be asked for. One that a report rules out, on a ring or the kit, isn't shown and is refused, until that report is crossed out.
- The ring's page shows the neighboring size after the suggested one, or once if they're the same. They share one message field. While a request is waiting for the ring, even an outdated one or one for another finger, the field starts with its message, which can be changed or cleared. Otherwise it starts empty.
- Enter in that field asks for the first choice if no request is waiting for the ring. If one is, on any finger, and even if the page doesn't show it yet, Enter asks for nothing and keeps the text. The customer is told that a message goes only with a new request.
- Beside a request that can be approved but isn't for the suggested size, the customer's file says so, and which size is suggested.
- If a ring's size was last said to fit, as a real ring, but is ruled out, nothing is on offer, and the ring's page and badge say that the reports disagree. The page names those that rule it out. That's settled by crossing them out, or by reporting the ring as tight, loose or both.
- Reporting the same thing twice in a row is saved once.
- A customer can cross out a report until its ring is exchanged or refunded, and a kit report until an exchange or a refund is next approved for its finger. After that only another agent can.
- A waiting request is outdated, and can't be approved, only while its customer couldn't ask for it afresh. A new request for a ring replaces the one that's waiting.
- A refund goes by its own finger alone. It can still be approved after the ring has fitted another, and the request's card doesn't mention that.
- A customer's file is full at 1,000 lines of history, for good. They can then read it, and withdraw a waiting request or kit order, but can't change anything else. Agents can still answer, correct, and record returns and payments in it.
- A decline needs a reason, which the customer reads. They can ask again.
- One agent's approval is enough, whatever other accounts they have. So an agent with a second account can approve its refund, and record the return and the payment.
- A disabled customer's request looks like any other, on the desk and in their file, and can be approved. Only People shows that they're disabled.
- Disabling someone doesn't end the invitations that they've sent, and People doesn't show who sent one.
- Letters can arrive out of order if the relay defers one, so a decline's may come after a later approval's.
- If the customer still owes another ring, the agent is warned, and can still approve, or record a payment.
- An agent types the replacement's serial number twice when approving, and nothing is approved unless both read as the same number. It can't be corrected afterward. The replacement has the old ring's finish.
- When the request on an agent's screen changes to another size or to a refund, both of those fields are emptied, and the agent is told what it was for just before, and what it's for now. A notice quotes what they had typed. A change of finger alone leaves the fields filled in.
- An old ring is due back 30 days after the approval, by the date in Helsinki. It's overdue from the next day, and is still taken.
- An agent pays a refund elsewhere, and records that in the customer's file, after confirming. The customer is mailed, and their page shows whether and when it was paid.
- A payment is dated when it's recorded, even for a refund that was paid before To pay existed.
- Agents agree among themselves who pays a refund. Nothing shows that a colleague has begun, and only the recording is once.
- To pay begins with the earliest return. Closed begins with the latest case to close, which for a refund is when it was paid.
- A ring that was registered by mistake can be removed if no request is waiting and its reports are crossed out. Neither ring of an exchange can be, and nor can a refunded one.
- Remove acts only on the registration that was on screen, for an agent or for the ring's owner. If the number has been registered again since, even just as it was, they're told that it has changed.
- A report, too, is only for the registration that was on screen. If the page learns of a new registration first, it clears the answer that was picked, and says that the ring has changed.
- Up to three other fingers are proposed. Those where the ring's own size may fit come first: any that it has fitted as a real ring, then in the kit, then slimmer ones for a tight ring or thicker ones for a loose ring.
- Notes are shared among the agents. One that's being typed is kept off the device, so a reload loses it.
- An invitation can't be withdrawn while its file has any note. The agent is told why, and that the person can be invited again or disabled instead.

The sizing kit
- An entry of kit results is for one finger, and marks one or more sizes, each once. It needs no ring and no order.
- From small to large, its marks run tight, then either fitting well or both, then loose, and any of those may be missing. Otherwise it's refused, and two sizes that clash are named. It may disagree with earlier reports.
- Each mark becomes a report, smallest size first, with a line in the history. One that repeats that size's latest kit report that counts on that finger is skipped, even if another size has fitted since. So going back to an earlier size that fitted doesn't move the suggestion, unless a report is crossed out. If the file hasn't room for all the rest, none is saved.
- Wherever a report is shown, it's clear whether it came from the kit. A finger's band is green only for a size that fitted as a real ring.
- A ring's page recommends the kit when an exchange is on offer, several sizes remain, and none of them has fitted. The exchange can still be asked for.
- An order has a postal address of up to 300 characters, which isn't blank. It waits in Kits to send, oldest first.
- In the file, an agent sees the latest order's address, and when each earlier kit was sent. They record that they've posted the kit, or decline with a reason. Either mails the customer, who can then order again. A kit isn't returned.
- A kit can't be recorded as sent once its order has been withdrawn, even if it's already in the post. The agent is told, and can write a note.
- A customer sees how their latest order stands, with the day that it was made and the day that it ended.
