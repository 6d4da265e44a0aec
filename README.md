# The Next Ring Size

An exchange desk for a smart ring maker. Customers say which finger they wore a ring on, and whether it was tight, loose or both. The desk remembers every attempt, shows the sizes that are still possible for each finger, and suggests the middle one. When none is left, it proposes another finger or a refund. Agents approve or decline each request, record the old ring's return, and keep private notes. Customers are mailed each answer.

SPEC.md is the brief, and NOTES.md has the rules and the open questions.

## Starting it
It's written in Stet, and needs Node 22.15 or later to build its page.

    ADMIN_EMAIL=you@example.com ADMIN_PASSWORD=a-long-password stet run --watch

Open http://127.0.0.1:8081. Sign in as that admin to see the desk, and create a second account to be a customer, since nobody can answer their own request. `stet run` prints the mail, which has the code to join. Any 6 to 16 letters and digits will do as a serial number. Admins invite agents on the People screen, and can demote or disable one another.

## What's proved
`stet prove --thorough` proves these for any list of attempts, in share/sizing.stet and share/advice.stet:
- A suggested size is larger than every size found tight on that finger, and smaller than every size found loose.
- The sizes that remain are exactly those that meet that rule, and there's a suggestion whenever one does.
- If nothing has been reported to fit the finger, the suggestion is the middle size, or the larger of the middle two.
- A finger that's proposed instead is a different one, with a size left.

It proves these for every mutation, in src/rules.stet. They're also checked as each change is saved. They rest on Stet's store, which makes one change at a time.
- A ring, as known by its serial number, has at most one exchange or refund, and that's never changed or undone.
- An exchange is approved only for a size that none of the customer's reports rules out for that finger, and a refund only if they rule out every size. Crossed-out reports don't count.
- Only a ring's owner makes a request. Only an agent who isn't its owner approves it, as it was asked, and records the return, once.
- An exchange adds exactly one replacement ring, for the same customer and in the approved size.
- A ring's owner and size never change. Only its owner or an agent removes it, and never a replacement.
- A report can only be crossed out, by its customer or an agent, and the history can only be added to.
- Only an agent writes a note, never about themselves, and only its author changes it.

A note's text is read in just one function, which takes an agent and is proved to refuse a note about that agent.

## What's only tested
`stet test --thorough --scripts` runs the real page against the real server, with lost replies, crashes and several people at once. Only the tests show:
- that a fair request does get through, and that each refusal says why
- that customers can't see one another's records, or tell that there's a note about them
- that a size which is known to fit is suggested first, and the order of the other fingers
- who may decline or withdraw, that each deed reaches the history, the due dates and the mail
- everything that the page shows

The desk's trays and the People screen read all of their rows for each page that they show. They haven't been tried with many thousands.

## Finding your way
- share/ has the sizing rules, which both the server and the page use.
- src/ is the server. records.stet and state.stet say what's saved, rules.stet how it may change, and access.stet who may see it. Each .tests file is beside what it tests.
- site/ is the page, which starts in site/src/app.stet. It uses Stet's look, data tables, dialogs, menus, tabs, toasts and tooltips. The hands and the row of sizes are drawn by hand. widgets/range_slider was left, since that row is worked out and can't be dragged, and so was extra/panes, since a file's columns scroll together and stack on a phone.
- Run `stet accept` after changing a saved type.

## Putting it online
Stet's pages are experimental.

For a hosting service, run `stet release --verify --target x86_64-linux-gnu` and then `stet deploy docker`, which adds a Dockerfile and out/backup. Ship everything in out/, and give it these settings. `stet doc DEPLOY BACKUPS` has the rest.
- HOST=0.0.0.0 serves other machines, and PORT is 8080 by default. HOSTS lists the names that people call it by, separated by commas, such as rings.example.com or a router's nas.lan or nas.fritz.box. The server refuses any other, apart from an address or a local name such as localhost.
- STET_BEHIND_PROXY=https says that a proxy in front of it handles TLS. With no proxy, as on a local network, set it to `none`. Passwords and cookies then travel unencrypted.
- DATA is the folder that it saves in, which has to be on a disk that lasts. After the first start, set DATA_THERE=1, so that it won't start empty if that disk is missing. Back it up with `out/backup --from FOLDER --to NEW_FOLDER`, and never with cp.
- ADMIN_EMAIL and ADMIN_PASSWORD add an admin. Use an address that's yours, since its mail can reset the password. If no admin can sign in, a new address adds another.
- SMTP is the mail relay's HOST:PORT, and SMTP_LOGIN is user:password@HOST if it needs a login. MAIL_FROM is the sender's address, and SITE_URL is where a mail's links lead.
