# The Next Ring Size

An exchange desk for a smart ring maker. Customers say which finger they wore a ring on, and whether it was tight, loose or both. The desk remembers every attempt, shows the sizes that are still possible for each finger, and suggests the middle one. A customer whose ring is only a little off can ask for one size up or down instead, if that can still fit. When no size is left, it proposes another finger or a refund. Customers can also order a plastic sizing kit, which has every size, and enter what they found with it, so that one exchange is enough. Agents approve or decline each request, record the old ring's return and a refund's payment, answer kit orders, and keep private notes. Customers are mailed each answer.

The desk doesn't send parcels or money itself. So agents agree among themselves who pays a refund, and a payment is dated when it's recorded. A kit can't be recorded as sent once its order has been withdrawn, so an agent who has already posted it writes a note.

SPEC.md is the brief, and NOTES.md has the rules and the open questions.

## Starting it
It's written in Stet, and needs Node 22.15 or later to build its page.

    ADMIN_EMAIL=you@example.com ADMIN_PASSWORD=a-long-password stet run --watch

Open http://127.0.0.1:8081. Sign in as that admin to see the desk, and create a second account to be a customer, since nobody can answer their own request. `stet run` prints the mail, which has the code to join. Any 6 to 16 letters and digits will do as a serial number. Admins invite agents on the People screen, and can demote or disable one another.

**When you disable an admin,** check People for other admins and invitations that shouldn't be there. Accounts that they made, and invitations that they sent, go on working, and People doesn't show who sent one.

## What's proved
`stet prove --thorough` proves all of this section, within these limits:
- Each proof is about calls that return, and trusts Stet's sign-in and its store, which makes one change at a time.
- None is about what the page shows or sends.
- They're about the records. The desk knows a ring only by the serial number and size that are typed for it, so it can't tell that one ring was registered under two numbers, or that another size went into the parcel.

**The advice,** in share/sizing.stet and share/advice.stet. A report that's been crossed out doesn't count in any of it.
- A suggested size is larger than every size found tight on that finger, and smaller than every size found loose, with a ring or with the kit. Other fingers make no difference to it.
- The sizes that remain are exactly those that meet that rule, and there's a suggestion whenever one does.
- Of those, the suggestion is the size that last fitted as a real ring, or else the one that last fitted in the kit. Otherwise it's the middle one, or the larger of the middle two.
- Something is on offer exactly when two reports on that finger say that the size didn't fit: the ring's own latest, and the latest on any real ring of its size, which may be the same report. So the kit alone never gets anyone an offer.
- The first choice is an exchange for the suggested size, or a refund if there's none.
- The only other choice is the neighboring size: one up if the ring was last tight on the finger, and one down if it was last loose. It's offered beside an exchange exactly when it can still fit and isn't the suggested size.
- The server works out those choices from the customer's saved reports (`State.choices_for`).
- A ring that's been tried, and has nothing on offer, is a keeper if no report rules out its size on that finger. Otherwise the reports are said to disagree.
- The kit is judged worth recommending exactly when several sizes remain and none of them has fitted.
- Three other fingers are proposed, or as many as have a size left. The ring is said to suit one only if its size remains there.

**Every change to the saved data,** in src/rules.stet. No change may skip these proofs, and each rule is also checked as a change is saved. They say nothing of what an earlier release saved, though a new release does test the spelling of every saved serial number before it starts.
- A ring has at most one exchange or refund, and that's never changed or undone. A serial number is saved as 6 to 16 capitals and digits alone.
- A request is made, and approved, only for a choice that's on offer at that moment.
- An exchange is approved only for a size that none of the customer's reports rules out for that finger, and a refund only if they rule out every size. Either way, the ring's own reports have to rule out its size.
- Only a ring's owner makes or withdraws a request. Only an agent who isn't its owner approves or declines it, as it was asked, and records the return, once.
- Only an agent who isn't its owner records a payment, once, and only for a refund whose ring is back. It's never changed or undone, and nothing else can happen to a returned ring.
- An exchange adds exactly one replacement ring, for the same customer, in the approved size and the same finish. Any other ring is registered by its owner.
- A ring's owner, size and finish never change. Only its owner or an agent removes it, and never if it's a replacement, or has a waiting request or a report that counts.
- Customers make only their own reports. Each is on the kit, or on a ring of theirs that hasn't been exchanged or refunded, and then it has that ring's size.
- A report is never changed or deleted, but its customer or an agent can cross it out. Only another agent can once its ring is exchanged or refunded, or for a kit report, once an exchange or a refund has since been approved for its finger.
- A customer orders only their own kit, and only while no other order of theirs is waiting. An order ends at most once, when they withdraw it or another agent answers it, and its address never changes. No change to an order touches a ring, its request or a report.
- The history can only be added to, and each change to a ring, a report or a kit order adds to its customer's. Those lines, approvals, returns, payments, answers to orders and crossings out all name whoever made them.
- A customer can't take their history past 1,000 lines, except by one line for each waiting request or kit order that they withdraw. They can't add to anyone else's.
- Only an agent writes a note, never about themselves, and only its author changes or deletes it. It's written only for a customer who has a file, and no change removes a file that has a note. Only an agent or an admin sets someone else's name.

**That a fair call gets through, and saves what was sent.** These claims are beside each call. Except for Remove's, they don't say that the call leaves every other ring, report and order alone, so only the rules above limit that.
- Registering, reporting, asking, approving, declining, recording a return or a payment, and ordering a kit or answering its order each succeed exactly when their conditions are met. For a customer, those include room in their file.
- A waiting request or kit order can always be withdrawn.
- The ring, report, request or order that's saved is the one that was sent. A report that repeats the customer's latest needn't be saved again.
- A report names the registration that was seen, and is refused unless that's still the ring's. It's saved in that registration's size.
- A request that's sent as one that mustn't replace another is refused while any is waiting for that ring. That Enter sends it so is only tested.
- An answer or a withdrawal names the request or order that was seen, and is refused unless that very one is still waiting.
- A replacement is recorded in exactly the size that was asked for. When it's approved, that's either the suggested size or one from the old ring's. It has the serial number that the agent typed both times.
- Asking never changes what's suggested, on any finger.
- Remove takes only the ring that was seen, with the same owner, size, finish and time of registration.
- Kit results are accepted exactly when they have a mark, the marks run in order, and the file has room for those that aren't repeats. Just those become reports, smallest size first, and the history grows by as many lines.

**Three of the trays,** in src/access.stet. To pay holds exactly the refunds whose ring is back and whose payment isn't recorded, and Closed holds no refund that's unpaid. Kits to send holds exactly the orders that are waiting. The other two trays are only tested, and so are counting, searching, sorting and paging.

**What's kept private:**
- The notes make no difference to the reply or the refusal that a customer gets, for any of the fourteen calls that are listed in src/privacy.stet. That says nothing of timing, or of a note's text being copied into another table.
- Only an agent can open a note, by listing, changing or deleting it, and never one that's about themselves. The only other code that looks inside one is the rule that checks its author.
- No call that opens a note sends mail, and the code that writes the letters can't open one.
- Only an answer to a request or a kit order, a return or a payment asks for a letter. Each asks for exactly one, to that customer, about what it has just saved. That the letter is then written, and goes to the right person, is only tested.
- A customer's lists name only their own rings and reports, and they can open only their own ring. The address that they're shown is from an order of their own.

## What's only tested
`stet test --thorough --scripts` runs the real page against the real server, with lost replies, crashes and several people at once. Only the tests show:
- that registering and approving read a serial number the same in either case, and with spaces or hyphens
- that a search ignores hyphens in a serial number, and not in a name or an address
- that a serial number which was typed for one size, or an answer which was picked for one, is cleared when the size on screen changes
- that only a choice's button replaces a waiting request, that the message field starts with that request's message, and that what's in the field is what's sent
- that a fair crossing out, removal, note or withdrawal of an invitation gets through, as for a kit report that came after an approval, and that each refusal says why, as by naming two sizes that clash
- that a customer's lists leave nothing out, and that a new report counts as their latest
- that no count or refusal tells a customer of another's reports, request, refund or kit order, that no other call shows them an address, and that writing a note leaves no trace that its subject can see, even by trying to withdraw their own invitation. Timing isn't compared
- that each letter is word for word the same with a note or without
- that customers can't use the agents' screens, and who may invite, disable or promote whom
- that a fair customer's file has room to spare
- the order of the other fingers, what each line of the history says, the due dates and the mail
- that the order which is shown is the latest, and when the earlier kits were sent
- everything that the page shows, such as which requests are outdated, and what an agent is told beside one that isn't for the suggested size. Its choices, when it recommends the kit, and when it says that a ring fits, are compared with plain models

The races are each tried in only a few orders. `stet test src/answer_races.tests --for 1m` tries thousands, and so does the same for src/kit_answers.tests.

The desk's trays and the People screen read all of their rows for each page that they show. By hand, a page took under 0.1 s with 20,000 people, or with 15,000 cases in a tray. The server reads a full file in 0.02 s. One account can save about 4 MB, but nothing of this app's limits how many accounts one person opens.

## Finding your way
- share/ has the sizing rules, and whatever else both the server and the page use.
- src/ is the server. records.stet and state.stet say what's saved, rules.stet how it may change, and access.stet who may see it. Add each new call for customers to privacy.stet, and each one that mails a letter to the claim in main.stet. Each .tests file is beside what it tests.
- site/ is the page, which starts in site/src/app.stet. It uses Stet's look, data tables, dialogs, menus, tabs, toasts and tooltips. The hands and the row of sizes are drawn by hand. widgets/range_slider was left, since that row is worked out and can't be dragged, and so was extra/panes, since a file's columns scroll together and stack on a phone. The kit's marks are plain radio buttons.
- proofs/ has the proofs that took a long search, so commit what `stet prove` adds there.
- Run `stet accept` after changing a saved type.

## Putting it online
Stet's pages are experimental.

A release from before the sizing kit can't read what this one saves, even if nobody has used the kit, so take a backup before you upgrade.

For a hosting service, run `stet release --verify --target x86_64-linux-gnu` and then `stet deploy docker`, which adds a Dockerfile and out/backup. Ship everything in out/, and give it these settings. `stet doc DEPLOY BACKUPS` has the rest.
- HOST=0.0.0.0 serves other machines, and PORT is 8080 by default. HOSTS lists the names that people call it by, separated by commas, such as rings.example.com or a router's nas.lan or nas.fritz.box. The server refuses any other, apart from an address or a local name such as localhost.
- STET_BEHIND_PROXY=https says that a proxy in front of it handles TLS. With no proxy, as on a local network, set it to `none`. Passwords and cookies then travel unencrypted.
- DATA is the folder that it saves in, which has to be on a disk that lasts. After the first start, set DATA_THERE=1, so that it won't start empty if that disk is missing. Back it up with `out/backup --from FOLDER --to NEW_FOLDER`, and never with cp.
- ADMIN_EMAIL and ADMIN_PASSWORD add an admin. Use an address that's yours, since its mail can reset the password. If no admin can sign in, a new address adds another.
- SMTP is the mail relay's HOST:PORT, and SMTP_LOGIN is user:password@HOST if it needs a login. MAIL_FROM is the sender's address, and SITE_URL is where a mail's links lead.
