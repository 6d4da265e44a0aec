# The Next Ring Size

An exchange desk for a smart ring maker. Customers say which finger they wore a ring on, and whether it was tight, loose or both. The desk remembers every attempt, shows the sizes that are still possible for each finger, and suggests the middle one. A customer whose ring is only a little off can ask for one size up or down instead, if that can still fit. When no size is left, it proposes another finger or a refund. Customers can also order a plastic sizing kit, which has every size, and enter what they found with it, so that one exchange is enough. Agents approve or decline each request, record the old ring's return and a refund's payment, answer kit orders, and keep private notes. Customers are mailed each answer.

The desk doesn't send parcels or money itself. So agents agree among themselves who pays a refund, and a payment is dated when it's recorded. A kit can't be recorded as sent once its order has been withdrawn, so an agent who has already posted it writes a note.

SPEC.md is the brief, and NOTES.md has the rules and the open questions.

## Starting it
It's written in Stet, and needs Node 22.15 or later to build its page.

    ADMIN_EMAIL=you@example.com ADMIN_PASSWORD=a-long-password stet run --watch

Open http://127.0.0.1:8081. Sign in as that admin to see the desk, and create a second account to be a customer, since nobody can answer their own request. `stet run` prints the mail, which has the code to join. Any 6 to 16 letters and digits will do as a serial number. Admins invite agents on the People screen, and can demote or disable one another.

## What's proved
`stet prove --thorough` proves all of this section. Each proof is about calls that return, and takes Stet's store and sign-in on trust. None is about the page's screens.

**The advice,** for any list of attempts, in share/sizing.stet and share/advice.stet:
- A suggested size is larger than every size found tight on that finger, and smaller than every size found loose, with a ring or with the kit. Other fingers make no difference to it.
- The sizes that remain are exactly those that meet that rule, and there's a suggestion whenever one does.
- The suggestion is the size that last fitted as a real ring, out of those that remain, or else the one that last fitted in the kit. If there's no such size, it's the middle one, or the larger of the middle two.
- Something is on offer exactly when the ring's own latest report on that finger says that it didn't fit, and so does the latest on any real ring of that size. So the kit alone never gets anyone an offer. The first choice is an exchange for the suggested size, or a refund if there's none.
- An exchange has a second choice exactly when the neighboring size can still fit and isn't the suggested one. That's one size up if the ring's own latest report on the finger says tight, and one down if it says loose. There's no other choice. The server's choices follow this for the customer's saved reports, leaving out those that are crossed out (`State.choices_for`).
- The verdict on a ring that's been tried, and has nothing on offer, is that it's a keeper if no report rules out its size on that finger, and otherwise that the reports disagree. That the page draws this verdict is only tested.
- The kit is judged worth recommending exactly when several sizes remain and none of them has fitted. That the page recommends it then, beside an exchange, is only tested.
- A finger that's proposed instead is a different one, with a size left, and the ring is said to suit it only if its size remains there. Three different ones are proposed, or as many as there are.

**Every change to the saved data,** in src/rules.stet. No change may skip these proofs, and each rule is also checked as a change is saved. They rest on the store making one change at a time. They say nothing of rows that an earlier release saved, though a new release does test the spelling of every saved serial number before it starts.
- A ring, as known by its serial number, has at most one exchange or refund, and that's never changed or undone. A serial number is saved as 6 to 16 capitals and digits alone.
- A request is made, and approved, only for one of the choices that are on offer at that moment. An exchange is approved only for a size that none of the customer's reports rules out for that finger, and a refund only if they rule out every size. Either way, the ring's own reports have to rule out its size.
- Only a ring's owner makes or withdraws a request. Only an agent who isn't its owner approves or declines it, as it was asked, and records the return, once.
- Only an agent who isn't its owner records a payment, once, and only for a refund whose ring is back. It's never changed or undone, and nothing else moves a returned ring on.
- An exchange adds exactly one replacement ring, for the same customer, in the approved size and the same finish. Any other ring is registered by its owner.
- A ring's owner, size and finish never change. Only its owner or an agent removes it, and never if it's a replacement, or has a waiting request or a report that counts.
- A report is made by its customer, and either is marked as the kit's, or is on a ring of theirs that hasn't been exchanged or refunded and has that ring's size. It can only be crossed out, by its customer or an agent. That takes another agent once its ring is exchanged or refunded, or for a kit report, once any approval for its finger has come after it.
- A customer orders only their own kit, and only while no other order of theirs is waiting. An order ends at most once, when they withdraw it or another agent answers it, and its address never changes. No change to an order touches a ring, its request or a report.
- The history can only be added to, and each change to a ring, a report or a kit order adds to its customer's. Those lines, approvals, returns, payments, answers to orders and crossings out all bear the caller's name.
- A customer can't take their history past 1,000 lines, except by one line for each waiting request or kit order that they withdraw. They can't add to anyone else's.
- Only an agent writes a note, never about themselves, and only its author changes it. Only staff set someone else's name.

**That a fair call gets through,** beside each mutation. Registering, reporting, asking, withdrawing, approving, declining, and recording a return or a payment each succeed exactly when their conditions are met. For a customer those include room in their file, but a waiting request can always be withdrawn. The ring, report or request that's saved is the one that was sent, unless a report repeats the last one on the same ring, an agent answers only the request that they saw, and a replacement has the serial number that both of their typings read as. A replacement is in exactly the size that was asked for, which is the size that's suggested when it's approved or is one from the old ring's. Asking never changes what's suggested, on any finger. Remove takes only the ring whose owner, size, finish and time of registration are those that were sent.

The same goes for the kit. An entry is saved exactly when it has a mark, its marks run in order, and the file has room for those that aren't repeats. Just those become reports, smallest size first, and the history grows by as many lines. Ordering, withdrawing, recording a kit as sent and declining each succeed exactly when their conditions are met, and the last three act only on the order that was seen. A waiting order can always be withdrawn.

**The trays,** in src/access.stet. To pay holds exactly the refunds whose ring is back and whose payment isn't recorded, and Closed holds no refund that's unpaid. Kits to send holds exactly the orders that are waiting. Counting, sorting and paging them is only tested.

**What's kept private:**
- The notes make no difference to the reply or the refusal that a customer gets, for any of the fourteen calls that are listed in src/privacy.stet. That says nothing of timing, or of a note's text being copied into another table.
- A saved note is opened in just two functions. One takes an agent, and refuses a note about that agent. The other is the store's rule about its author, which gives only yes or no. Nor is a note ever listed for the agent that it's about.
- Only the calls that list, change or delete notes use the first of those, and none of them queues a letter. Approving, declining and recording a return or a payment each queue exactly one, to the ring's owner, from the stage that they saved. So does each answer to a kit order, to its customer. No other code queues any. Wording a letter and sending it are only tested, but that code can't open a note.
- A customer's lists name only their own rings and reports, and they can open only their own ring. The address that they're shown is from an order of their own.

## What's only tested
`stet test --thorough --scripts` runs the real page against the real server, with lost replies, crashes and several people at once. Only the tests show:
- that a serial number is read the same in either case, and with spaces or hyphens
- that a fair crossing out, removal or note gets through, as for a kit report that came after an approval, and that each refusal says why, as by naming two sizes that clash
- that a customer's lists leave nothing out, and that a new report counts as their latest
- that no count or refusal tells a customer of another's reports, request, refund or kit order, that no other call shows them an address, and that writing a note leaves no trace that its subject can see. Timing isn't compared
- that each letter is word for word the same with a note or without
- that customers can't use the agents' screens, and who may invite, disable or promote whom
- that a fair customer's file has room to spare
- the order of the other fingers, what each line of the history says, the due dates and the mail
- that the order which is shown is the latest, and when the earlier kits were sent
- everything that the page shows, such as which requests are outdated, and what an agent is told beside one that isn't for the suggested size. Its choices, when it recommends the kit, and when it says that a ring fits, are compared with plain models

The races are each tried in only a few orders. `stet test src/answers.tests --for 1m` tries thousands, and so does the same for src/kit_answers.tests.

The desk's trays and the People screen read all of their rows for each page that they show. By hand, a page took under 0.1 s with 20,000 people, or with 15,000 cases in a tray. The server reads a full file in 0.02 s. One account can save about 4 MB, but nothing of this app's limits how many accounts one person opens.

## Finding your way
- share/ has the sizing rules, which both the server and the page use.
- src/ is the server. records.stet and state.stet say what's saved, rules.stet how it may change, and access.stet who may see it. Add each new call for customers to privacy.stet, and each one that mails a letter to the claim in main.stet. Each .tests file is beside what it tests.
- site/ is the page, which starts in site/src/app.stet. It uses Stet's look, data tables, dialogs, menus, tabs, toasts and tooltips. The hands and the row of sizes are drawn by hand. widgets/range_slider was left, since that row is worked out and can't be dragged, and so was extra/panes, since a file's columns scroll together and stack on a phone. The kit's marks are plain radio buttons.
- proofs/ has the proofs that took a long search, so commit what `stet prove` adds there.
- Run `stet accept` after changing a saved type.

## Putting it online
Stet's pages are experimental.

A release from before the sizing kit can't read what this one saves, even if nobody has used the kit, so take a backup before you upgrade.

For a hosting service, run `stet release --verify --target x86_64-linux-gnu` and then `stet deploy docker`, which adds a Dockerfile and out/backup. Ship everything in out/, and give it these settings. `stet doc DEPLOY BACKUPS` has the rest.
- HOST=0.0.0.0 serves other machines, and PORT is 8080 by default. HOSTS lists the names that people call it by, separated by commas, such as rings.example.com or a router's nas.lan or nas.fritz.box. The server refuses any other, apart from an address or a local name such as localhost.
- STET_BEHIND_PROXY=https says that a proxy in front of it handles TLS. With no proxy, as on a local network, set it to `none`. Passwords and cookies then travel unencrypted.
- DATA is the folder that it saves in, which has to be on a disk that lasts. After the first start, set DATA_THERE=1, so that it won't start empty if that disk is missing. Back it up with `out/backup --from FOLDER --to NEW_FOLDER`, and never with cp.
- ADMIN_EMAIL and ADMIN_PASSWORD add an admin. Use an address that's yours, since its mail can reset the password. If no admin can sign in, a new address adds another.
- SMTP is the mail relay's HOST:PORT, and SMTP_LOGIN is user:password@HOST if it needs a login. MAIL_FROM is the sender's address, and SITE_URL is where a mail's links lead.
