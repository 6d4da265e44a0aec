# The Next Ring Size

An exchange desk for a smart ring maker. Customers say which finger they wore a ring on, and whether it was tight, loose or both. The desk remembers every attempt, shows the sizes that are still possible for each finger, and suggests the middle one. When none is left, it proposes another finger or a refund. Agents approve or decline each request, record the old ring's return and a refund's payment, and keep private notes. Customers are mailed each answer. The desk doesn't send parcels or money itself.

SPEC.md is the brief, and NOTES.md has the rules and the open questions.

## Starting it
It's written in Stet, and needs Node 22.15 or later to build its page.

    ADMIN_EMAIL=you@example.com ADMIN_PASSWORD=a-long-password stet run --watch

Open http://127.0.0.1:8081. Sign in as that admin to see the desk, and create a second account to be a customer, since nobody can answer their own request. `stet run` prints the mail, which has the code to join. Any 6 to 16 letters and digits will do as a serial number. Admins invite agents on the People screen, and can demote or disable one another.

## What's proved
`stet prove --thorough` proves all of this section. Each proof is about calls that return, and takes Stet's store and sign-in on trust. None is about the page's screens.

**The advice,** for any list of attempts, in share/sizing.stet and share/advice.stet:
- A suggested size is larger than every size found tight on that finger, and smaller than every size found loose. Other fingers make no difference to it.
- The sizes that remain are exactly those that meet that rule, and there's a suggestion whenever one does.
- The suggestion is the size that last fitted well, out of those that remain. If there's no such size, it's the middle one, or the larger of the middle two.
- Something is on offer exactly when the ring's own latest report on that finger says that it didn't fit, and so does the latest on any ring of that size. It's an exchange for the suggested size, or a refund if there's none. The server's offer follows this for the customer's saved reports, leaving out those that are crossed out (`State.remedy_for`).
- The verdict on a ring that's been tried, and has nothing on offer, is that it's a keeper if no report rules out its size on that finger, and otherwise that the reports disagree. That the page draws this verdict is only tested.
- A finger that's proposed instead is a different one, with a size left, and the ring is said to suit it only if its size remains there. Three different ones are proposed, or as many as there are.

**Every change to the saved data,** in src/rules.stet. No change may skip these proofs, and each rule is also checked as a change is saved. They rest on the store making one change at a time. They say nothing of rows that an earlier release saved, though a new release does test the spelling of every saved serial number before it starts.
- A ring, as known by its serial number, has at most one exchange or refund, and that's never changed or undone. A serial number is saved as 6 to 16 capitals and digits alone.
- A request is made, and approved, only for what's on offer at that moment. An exchange is approved only for a size that none of the customer's reports rules out for that finger, and a refund only if they rule out every size. Either way, the ring's own reports have to rule out its size.
- Only a ring's owner makes or withdraws a request. Only an agent who isn't its owner approves or declines it, as it was asked, and records the return, once.
- Only an agent who isn't its owner records a payment, once, and only for a refund whose ring is back. It's never changed or undone, and nothing else moves a returned ring on.
- An exchange adds exactly one replacement ring, for the same customer, in the approved size and the same finish. Any other ring is registered by its owner.
- A ring's owner, size and finish never change. Only its owner or an agent removes it, and never if it's a replacement, or has a waiting request or a report that counts.
- A report is made by its customer, on a ring of theirs that hasn't been exchanged or refunded, and has that ring's size. It can only be crossed out, by its customer or an agent. Once the ring is exchanged or refunded, that takes another agent.
- The history can only be added to, and each change to a ring or a report adds to its customer's. Those lines, approvals, returns, payments and crossings out all bear the caller's name.
- A customer can't take their history past 1,000 lines, except by one line for each waiting request that they withdraw. They can't add to anyone else's.
- Only an agent writes a note, never about themselves, and only its author changes it. Only staff set someone else's name.

**That a fair call gets through,** beside each mutation. Registering, reporting, asking, withdrawing, approving, declining, and recording a return or a payment each succeed exactly when their conditions are met. For a customer those include room in their file, but a waiting request can always be withdrawn. The ring, report or request that's saved is the one that was sent, unless a report repeats the last one on the same ring, an agent answers only the request that they saw, and a replacement has the serial number that both of their typings read as. Remove takes only the ring whose owner, size, finish and time of registration are those that were sent.

**The trays,** in src/access.stet. To pay holds exactly the refunds whose ring is back and whose payment isn't recorded, and Closed holds no refund that's unpaid. Counting, sorting and paging them is only tested.

**What's kept private:**
- The notes make no difference to the reply or the refusal that a customer gets, for any of the ten calls that are listed in src/privacy.stet. That says nothing of timing, or of a note's text being copied into another table.
- A saved note is opened in just two functions. One takes an agent, and refuses a note about that agent. The other is the store's rule about its author, which gives only yes or no. Nor is a note ever listed for the agent that it's about.
- Only the calls that list, change or delete notes use the first of those, and none of them queues a letter. Approving, declining and recording a return or a payment each queue exactly one, to the ring's owner, from the stage that they saved. No other code queues any. Wording a letter and sending it are only tested, but that code can't open a note.
- A customer's lists name only their own rings and reports, and they can open only their own ring.

## What's only tested
`stet test --thorough --scripts` runs the real page against the real server, with lost replies, crashes and several people at once. Only the tests show:
- that a serial number is read the same in either case, and with spaces or hyphens
- that a fair crossing out, removal or note gets through, and that each refusal says why
- that a customer's lists leave nothing out, and that a new report counts as their latest
- that no count or refusal tells a customer of another's reports, request or refund, and that writing a note leaves no trace that its subject can see. Timing isn't compared
- that each letter is word for word the same with a note or without
- that customers can't use the agents' screens, and who may invite, disable or promote whom
- that a fair customer's file has room to spare
- the order of the other fingers, what each line of the history says, the due dates and the mail
- everything that the page shows. Its offer, and when it says that a ring fits, are compared with plain models

The races with three or more callers are tried in only a few orders. `stet test src/answers.tests --for 1m` tries thousands.

The desk's trays and the People screen read all of their rows for each page that they show. By hand, a page took under 0.1 s with 20,000 people, or with 15,000 cases in a tray. The server reads a full file in 0.02 s. One account can save about 4 MB, but nothing of this app's limits how many accounts one person opens.

## Finding your way
- share/ has the sizing rules, which both the server and the page use.
- src/ is the server. records.stet and state.stet say what's saved, rules.stet how it may change, and access.stet who may see it. Add each new call for customers to privacy.stet, and each one that mails a letter to the claim in main.stet. Each .tests file is beside what it tests.
- site/ is the page, which starts in site/src/app.stet. It uses Stet's look, data tables, dialogs, menus, tabs, toasts and tooltips. The hands and the row of sizes are drawn by hand. widgets/range_slider was left, since that row is worked out and can't be dragged, and so was extra/panes, since a file's columns scroll together and stack on a phone.
- proofs/ has the proofs that took a long search, so commit what `stet prove` adds there.
- Run `stet accept` after changing a saved type.

## Putting it online
Stet's pages are experimental.

Once a payment has been recorded, a release from before To pay can't start on the data, so take a backup before you upgrade.

For a hosting service, run `stet release --verify --target x86_64-linux-gnu` and then `stet deploy docker`, which adds a Dockerfile and out/backup. Ship everything in out/, and give it these settings. `stet doc DEPLOY BACKUPS` has the rest.
- HOST=0.0.0.0 serves other machines, and PORT is 8080 by default. HOSTS lists the names that people call it by, separated by commas, such as rings.example.com or a router's nas.lan or nas.fritz.box. The server refuses any other, apart from an address or a local name such as localhost.
- STET_BEHIND_PROXY=https says that a proxy in front of it handles TLS. With no proxy, as on a local network, set it to `none`. Passwords and cookies then travel unencrypted.
- DATA is the folder that it saves in, which has to be on a disk that lasts. After the first start, set DATA_THERE=1, so that it won't start empty if that disk is missing. Back it up with `out/backup --from FOLDER --to NEW_FOLDER`, and never with cp.
- ADMIN_EMAIL and ADMIN_PASSWORD add an admin. Use an address that's yours, since its mail can reset the password. If no admin can sign in, a new address adds another.
- SMTP is the mail relay's HOST:PORT, and SMTP_LOGIN is user:password@HOST if it needs a login. MAIL_FROM is the sender's address, and SITE_URL is where a mail's links lead.
