# The Next Ring Size

This is the exchange desk of a smart ring maker. A customer says which finger they wore a ring on, and whether it was tight, loose or both. The desk remembers every attempt, works out the sizes that are still possible for that finger, and suggests the next one to try. When no size is left, it proposes another finger or a refund. Customers can also order a plastic sizing kit, which has every size, and enter what they find with it.

Agents approve or decline each request, answer kit orders, record returns and payments, and keep private notes. Customers are mailed each answer. The desk doesn't send parcels or money itself.

SPEC.md is the owner's brief, and NOTES.md has the rules and limits that aren't here.

## Try an exchange
You need Stet, and Node 22.15 or later to build the page. Start the server from this folder:

    ADMIN_EMAIL=admin@example.com ADMIN_PASSWORD=a-long-password stet run --watch

It saves its data in data/, and prints each mail in the terminal instead of sending it. Nobody can answer their own request, so you'll play two people.

1. **Join as Ann.** Open http://127.0.0.1:8081, and choose "Create an account". Enter `ann@example.com`, `Ann` and `another-long-password`, and press "Join". Copy the code from under "Your code to join" in the terminal, and press "Join" again.
2. **Register her ring.** Choose "Register a ring", enter the serial number `RING01`, pick size 8 and Silver, and press "Register".
3. **Say how it fits.** Pick the left index finger and "Too tight", and press "Save and see what's next". Sizes 9 to 13 are still possible, so the page says "Your next size is 11". Press "Ask for size 11".
4. **Approve it as the admin.** Open the same address in a private window, and sign in with `admin@example.com` and `a-long-password`. The desk lists "Exchange size 8 for 11". Click Ann's name, type the new ring's serial number, `RING02`, in both fields, and press "Approve the exchange". Ann's page now says that it's approved, and links to her new ring. She's mailed "Your size 11 is on its way".
5. **Take the old ring back.** Still in her file, press "Record the return", and then "It's here". Ann is mailed "We have your old ring". Go back to the desk, where the Closed tray lists her case as "Exchanged".

## What's proved
`stet prove --thorough` proves everything in this section, beginning with the brief's two rules.

1. **A suggested size is always larger than every size found tight on that finger, and smaller than every size found loose.** That counts reports on rings and on the kit, unless they've been crossed out.
2. **Each ring leads to only one exchange or refund, even if two agents answer together.** An approval is never changed or undone, and a serial number is saved only as 6 to 16 capitals and digits.

The proofs have limits. They're about calls that return, and they trust Stet's sign-in and its store, which makes one change at a time. None is about what the page shows or sends. They're also about the records alone, so they can't tell that one ring was registered under two numbers, or that the wrong size went into a parcel.

### The advice
Most of these claims are in share/sizing.stet and share/advice.stet. The server is proved to work out its offers in this way, from the customer's saved reports that aren't crossed out.

**The suggestion.** The sizes that remain are exactly those that meet the first rule, and there's a suggestion whenever one does. It's the one that last fitted as a real ring, or else the one that last fitted in the kit, or else the middle one. Of two in the middle, it's the larger. Other fingers make no difference, and neither does asking for a size.

**The offer.** There's an offer exactly when the ring's own latest report on the finger says that it didn't fit, and so does the latest there on any real ring of its size. So the kit alone never gets anyone an offer. The first choice is an exchange for the suggested size, or a refund if there's none. The only other choice is the neighboring size, which is one up from a ring that was last tight, or one down from one that was last loose. It's offered beside an exchange exactly when it can still fit and isn't the suggested size.

**The rest of the advice.** A ring that's been tried and has no offer is a keeper if no report rules out its size, and otherwise the reports are said to disagree. The kit is judged worthwhile exactly when several sizes remain and none has fitted. Three other fingers are proposed, or as many as have a size left, and the ring is said to suit one only if its size remains there.

### Every change to the saved data
These rules are in src/rules.stet. No change may skip their proofs, and each is also checked as a change is saved. They say nothing of what an earlier release saved, though a new release does check the spelling of the saved serial numbers before it starts.

**Rings.** A ring is registered by its owner, or is the one replacement that an exchange adds, for the same customer, in the approved size and the same finish. Its owner, size and finish never change. Only its owner or an agent removes it, and never if it's a replacement, or has an approval, a waiting request or a report that counts.

**Reports.** Customers make only their own reports. Each is on the kit, or is in the size of a ring of theirs that hasn't been exchanged or refunded. A report is never changed or deleted, but its customer or an agent can cross it out. That takes another agent once the report is *settled*. A ring's reports are settled by its exchange or refund, and the kit's by the next one for their finger.

**Requests.** Only a ring's owner makes or withdraws a request, and only another agent answers it, as it was asked. It's made, and approved, only for a choice that's on offer at that moment. An exchange is approved only for a size that no report rules out on that finger, and a refund only if every size is ruled out. Either way, the ring's own reports have to rule out its size.

**Returns and payments.** Only another agent records a return or a payment, and each is recorded once, for good. A return follows an approval, and a payment is only for a refund whose ring is back.

**Kit orders.** A customer orders only their own kit, and has one order waiting at most. An order ends at most once, when they withdraw it or another agent answers it, and its address never changes. No change to an order touches a ring or a report.

**The history.** It's only ever added to, and each change to a ring, a report or a kit order adds to it. Its lines name whoever made them, and so do approvals, returns, payments, answers to orders and crossings out. A customer adds only to their own history, and can't take it past 1,000 lines, except by one line for each request or order that they withdraw.

**Notes and names.** Only an agent writes a note, never about themselves, and only its author changes or deletes it. A note is written only in a file that exists, and no change removes a file that has one. Only an agent or an admin sets someone else's name.

### Fair calls get through
Registering, reporting, entering kit results, asking, ordering a kit, answering, and recording a return or a payment each succeed exactly when their conditions are met. Those are in a claim beside each call, and for a customer they include room in their file. A waiting request or order can always be withdrawn, even from a full file.

What's saved is what was sent, except that a repeated report may be skipped. A replacement has exactly the size that was asked for, and the serial number that the agent typed both times. Kit results are accepted only if their marks run in order, and become reports, smallest size first.

An answer or a withdrawal is refused unless the very request or order that it names is still waiting. A report or a removal is refused unless the registration that it names is still the ring's. A request that's sent as one that mustn't replace another is refused while any is waiting for that ring.

Apart from a removal's, these claims don't say that a call leaves every other ring, report and order alone. Only the rules above limit that.

### The trays
To pay holds exactly the refunds whose ring is back and whose payment isn't recorded, and Closed holds no unpaid refund. Kits to send holds exactly the orders that are waiting.

### Privacy
The agents' notes make no difference to the reply or the refusal that a customer gets, for any of the fourteen calls in src/privacy.stet. That says nothing of timing, or of a note's text being copied into another table. Only an agent can open a note, and never one about themselves. No call that opens one sends mail, and the code that writes the letters can't open one.

Only an answer, a return or a payment asks for a letter. Each asks for exactly one, to that customer, about what it has just saved. A customer's lists name only their own rings and reports, they can open only their own ring, and the address that they're shown is from their own order.

## What's only tested
`stet test --thorough --scripts` runs the real page against the real server, with lost replies, crashes and several people at once. It includes the example above. Only the tests cover the following.

- **The page.** The tests check what it shows and sends, such as that Enter never replaces a request, and that what was typed or picked for one size is cleared when the size changes. Its choices, its advice about the kit, and when it says that a ring fits are compared with plain models.
- **The rest of the desk.** They check the other two trays, the counts, searching, sorting, paging, the due dates, and which requests are shown as outdated.
- **The mail.** Each letter is written, goes to the right person, and is word for word the same with a note or without.
- **The rest of privacy and access.** Customers can't use the agents' screens, and no count or refusal tells them of another's reports, request, refund, order or address. Writing a note leaves no trace that its subject can see, though timing isn't compared. The tests also check who may invite, disable or promote whom.
- **The other fair calls.** A crossing out, a removal, a note or the withdrawal of an invitation gets through when it should. Each refusal says why, and a fair customer's file has room to spare.
- **Reading and listing.** A serial number reads the same in either case, and with spaces or hyphens. A customer's lists leave nothing out, a new report counts as their latest, and the kit order that's shown is their latest. The tests also check the order of the other fingers, the dates of earlier kits, and the words of the history.

Each race is tried in only a few orders. `stet test src/answer_races.tests --for 1m` tries many more, and so does the same for src/kit_answers.tests.

## Running it for a company
Admins invite agents on the People screen, and can demote or disable one another.

**When you disable an admin,** check People for other admins and invitations that shouldn't be there. Accounts that they made, and invitations that they sent, go on working, and People doesn't show who sent one.

The desk's trays and the People screen read all of their rows for each page that they show. By hand, a page took under 0.1 s with 20,000 people, or with 15,000 cases in a tray, and the server read a full file in 0.02 s. One account can save about 4 MB, but nothing in this app limits how many accounts one person opens.

### Putting it online
Stet's pages are experimental.

A release from before the sizing kit can't read what this one saves, even if nobody has used the kit, so take a backup before you upgrade.

For a hosting service, run `stet release --verify --target x86_64-linux-gnu` and then `stet deploy docker`, which adds a Dockerfile and out/backup. Ship everything in out/, and give it these settings. `stet doc DEPLOY BACKUPS` has the rest.
- HOST=0.0.0.0 serves other machines, and PORT is 8080 by default. HOSTS lists the names that people call it by, separated by commas, such as rings.example.com or a router's nas.lan or nas.fritz.box. The server refuses any other, apart from an address or a local name such as localhost.
- STET_BEHIND_PROXY=https says that a proxy in front of it handles TLS. With no proxy, as on a local network, set it to `none`. Passwords and cookies then travel unencrypted.
- DATA is the folder that it saves in, which has to be on a disk that lasts. After the first start, set DATA_THERE=1, so that it won't start empty if that disk is missing. Back it up with `out/backup --from FOLDER --to NEW_FOLDER`, and never with cp. Nobody has tried a backup of this app yet, so restore one before you rely on it.
- ADMIN_EMAIL and ADMIN_PASSWORD add an admin. Use an address that's yours, since its mail can reset the password. If no admin can sign in, a new address adds another.
- SMTP is the mail relay's HOST:PORT, and SMTP_LOGIN is user:password@HOST if it needs a login. MAIL_FROM is the sender's address, and SITE_URL is where a mail's links lead.

## Finding your way
- share/ has the sizing rules, and whatever else both the server and the page use.
- src/ is the server. records.stet and state.stet say what's saved, rules.stet how it may change, and access.stet who may see it. Add each new call for customers to privacy.stet, and each one that mails a letter to the claim in main.stet. Run `stet accept` after changing a saved type.
- Each .tests file is named for the module or the subject that it tests. The helpers that they share are in src/helpers.tests.
- site/ is the page, which starts in site/src/app.stet. It uses Stet's look, data tables, dialogs, menus, tabs, toasts and tooltips. The hands and the row of sizes are drawn by hand, and the kit's marks are plain radio buttons. It doesn't use widgets/range_slider, since that row is worked out and can't be dragged, or extra/panes, since a file's columns scroll together and stack on a phone.
- proofs/ has the proofs that took a long search, so commit what `stet prove` adds there.
