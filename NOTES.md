# Notes

## Open questions
None.

## Rules that always hold
Sizes
- A suggested size is larger than every size that I found tight on that finger, and smaller than every size that I found loose on it, with a ring or with the sizing kit. A size that was both counts as each, so it leaves no size for that finger. A report that's crossed out no longer counts.
- Only what I found on a finger changes its suggestion. Other fingers don't, and nor does what I ask for.
- I'm told that no size remains only when that's so, and never that a ring fits or should be kept while a report that counts rules out its size on that finger.
- An exchange is approved only for a size that can still fit, going by all that I've reported by then, and a refund only when no size remains for the finger.
- A ring is exchanged or refunded only once I've reported that it didn't fit, and never on kit reports alone. I can't then take back that ring's reports, or a kit report that the approval has counted.
- I report only on my own rings or on the kit, and a report on a ring has that ring's size. What I've reported is never lost or rewritten, but only crossed out.

Rings
- Each ring leads to only one exchange or refund, even if two agents answer together. An approval is never changed or undone.
- Only I can make or withdraw my request, and I can always withdraw one that's waiting. It's replaced only when I press another choice, and then with the message that I see in the field.
- I get just what I asked for. A replacement comes only from an approved exchange. It's mine, and in exactly the size that I asked for, which is either the suggested size or one size from my ring's.
- A report that was made for one size is never saved for another, and nor is a serial number that was typed for one.
- A ring's owner, size and finish never change.
- A return is recorded once, and only for a ring that was exchanged or refunded.
- A payment is recorded only for a refund whose ring is back. That happens once, even if two agents record it together, and is final. Until then the refund stays in To pay, and isn't closed or counted as refunded.
- The history is only ever added to, and each change to my rings, reports or kit orders adds to it.

Kit orders
- Only I can order my kit or withdraw my order. One order of mine can wait at a time, I can always withdraw it, and it neither holds up nor changes any request.
- Each order is answered at most once, even if two agents answer together. An answer or a withdrawal is final, and is only for the order that was on screen.

People
- A visitor sees nothing but the way to sign in or join.
- A customer sees only their own rings, reports, requests and kit orders. Only they and the agents see their address.
- An agent sees every customer and their history. Only agents answer requests and orders, record returns and payments, correct other people's files, keep notes, and invite and disable customers. An admin is an agent who also gives out roles.
- No agent answers their own request or order, or records their own return or payment.
- Nobody can read the notes about themselves, or tell that there are any, even if they're an agent. Each letter is the same with notes or without, and a note sends none.
- A note stays where the agents can read it until its author deletes it, and only its author can change it.

## Other rules
Rings and serial numbers
- Rings come in whole sizes from 6 to 13.
- A serial number's case, spaces and hyphens are ignored. Each can be registered once, so anyone can find out that one is taken, and a returned ring isn't sent out again.
- Registrations and reports are on trust. Only the agent's check of the order stops a made-up or look-alike number, and an agent frees one that the wrong person has taken. A report on a made-up ring can turn an exchange into a refund. The customer can then cross that out and remove the ring, though the file still shows both.
- A report or a removal is only for the registration that was on screen. If the number has been registered again since, even just as it was, the person is told that it has changed. A page that learns of it first also clears the answer that was picked.
- A search on the desk or People ignores hyphens in a serial number, or in part of one, but not in a name or an email address. A lone hyphen is ignored only beside part of the row's serial number.

Reports and advice
- Reporting the same thing twice in a row is saved once.
- Wherever a report is shown, it's clear whether it came from the kit. A finger's band is green only for a size that fitted as a real ring.
- When the reports disagree, the ring's page and badge say so, and the page names those that rule out its size. The customer can cross them out, or report the ring as tight, loose or both.
- Of the other fingers that are proposed, those where the ring's own size may fit come first: any that it has fitted as a real ring, then in the kit, then slimmer ones for a tight ring or thicker ones for a loose ring.

Requests
- A ring's page shows the neighboring size after the suggested one. When the kit is worthwhile, the page recommends it beside an exchange.
- The choices share one message field, and a message goes only with a new request. While any request is waiting for the ring, even an outdated one or one for another finger, the field starts with its message, which can be changed or cleared. Enter then asks for nothing, keeps the text and says why, even if the page doesn't show that request yet. Otherwise the field starts empty, and Enter asks for the first choice.
- A waiting request is outdated, and can't be approved, only while its customer couldn't ask for it afresh. Every agent's desk says so, even the customer's own.
- The agent is told if a request isn't for the suggested size, and which size is. They're warned if the customer still owes another ring, and can still approve, or record a payment.
- The agent isn't told that a customer is disabled, which only People shows, or that a ring has fitted another finger since its refund was asked for. Either request can still be approved.
- A replacement's serial number is typed twice, and can't be corrected afterward. If the request on screen changes to another size or to a refund, both fields are emptied, a notice quotes what was typed, and the agent is told what it was for just before, and what it's for now. A change of finger alone doesn't empty them.
- A decline needs a reason, which the customer reads, and they can then ask again. If the request changes while the agent is typing the reason, their next press is stopped to say so. If it's withdrawn, their dialog goes.
- One agent's approval is enough, whatever other accounts they have. So an agent with a second account can approve its refund, and record the return and the payment.

Returns and payments
- An old ring is due back 30 days after the approval, by the date in Helsinki. It's overdue from the next day, and is still taken.
- An agent pays a refund elsewhere, and records that in the customer's file, after confirming. The payment is dated when it's recorded, whenever it was made, and the customer's page shows that date. Nothing shows that a colleague has begun to pay, so agents agree among themselves who does.
- To pay begins with the earliest return. Closed begins with the latest case to close, which for a refund is when it was paid.

The sizing kit
- An entry of kit results is for one finger, and marks one or more sizes, each once. It needs no ring and no order.
- From small to large, its marks run tight, then either fitting well or both, then loose, and any of those may be missing. Otherwise it's refused, and two sizes that clash are named. It may disagree with earlier reports.
- Each mark that's saved takes a line in the history, and if the file hasn't room for them all, none is saved. A mark is skipped if it repeats that size's latest kit report that counts on that finger, even if another size has fitted since. So going back to an earlier size that fitted doesn't move the suggestion, unless a report is crossed out.
- An order has a postal address of up to 300 characters, which isn't blank. It waits in Kits to send, oldest first.
- An agent sees the latest order's address, and when each earlier kit was sent. They record that they've posted the kit, or decline with a reason, and the customer can then order again. A kit isn't returned.
- A kit can't be recorded as sent once its order has been withdrawn, even if it's already in the post. The agent is told, and can write a note.
- A customer sees how their latest order stands, with the day that it was made and the day that it ended.

Files, notes, accounts and mail
- A customer's file is full at 1,000 lines of history, for good. They can then only read it, and withdraw what's waiting. Agents can still do all of their work in it.
- A note that's being typed is kept off the device, so a reload loses it.
- An invitation can't be withdrawn while its file has a note, and nobody can delete a note whose author is disabled. The agent is told that the person can be invited again or disabled instead.
- Someone who has an invitation, even an expired one, can't create an account by themselves.
- Disabling someone doesn't end the invitations that they've sent.
- Letters can arrive out of order if the relay defers one, so a decline's may come after a later approval's.
- On a narrow phone, a very long name or badge can run a little past the edge of a customer's file.
