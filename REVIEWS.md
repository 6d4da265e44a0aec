# Reviews

## 2027-01-08, after the neighboring size was added
One small bug was found. Neither of the brief's two rules could be broken.

### Bug
**A search doesn't find a serial number that's typed with a hyphen.**
- Input: a customer registers `AB12-CD34`, size 8, reports it as tight, and asks for an exchange. An agent types `AB12-CD34` into the desk's "Name or serial number", or People's "Name, email or serial".
- Right answer: that customer's row. NOTES.md says that a serial number's spaces and hyphens are ignored, as they are when registering and approving. An agent who has only a returned ring, or a customer's mail, finds the file this way.
- What it did: "No results" on both screens. `ab12 cd34` and `ab12cd34` each find the row.

### For the owner to decide
Each was tried. None breaks a written rule, but each could hurt someone.
1. **The serial number that was typed for one size stays when the request changes to another.** An agent packs an 11, and types its number twice. The customer then asks for the 9. Both fields keep the number, now under "the new size 9". The first Approve is refused with "this has changed since you opened it", which doesn't say what changed. A second press records that 11 as a 9, which can't be corrected, and later reports on it count as a 9's. Should a change of size empty the fields?
2. **Enter in the message field can change the size.** With an 11 waiting, typing "Please hurry" and Enter replaces it with a request for the 9. The page does say beside the button that this replaces the request, but there's no way to add a message and keep the size. A quick double press is ignored.
3. **A refund stays ready to approve after the ring has fitted another finger.** Report a 9 as both on the left index finger, ask for a refund, and then report it as fitting the right one. The customer reads "This one's a keeper", and the agent's card offers "Approve the refund" with no word of that.
4. **Serial numbers and reports are taken on trust.** After `RING01` was exchanged, the same customer registered `RINGO1`, with a letter O, and its refund was approved. A made-up second ring that's reported as loose also turns an exchange into a refund. Once that's approved, the customer can cross out the report and remove the ring, though the file still shows both.
5. **A neighboring size that's been ruled out can't be asked for,** although the ticket's words allow it. With the 8 tight and the kit's 9 tight, only a 12 is on offer. This is the open question in NOTES.md.
6. **The limits that NOTES.md states are as it says.** An agent sees nothing while a colleague is confirming a payment, so both could pay. A kit whose order was withdrawn can't be recorded as sent. A customer with 1,000 lines of history can never ask again.

### Tried, with nothing found
- On the built server: a visitor and another customer calling for someone's ring, file, notes and history. 60 races of two approvals and a change of size. An approval that was repeated across a kill and a restart.
- 1,000 random steps by 25 customers, with rings, kit reports, crossings out and approvals. What could be asked for and approved, and the desk's "outdated", matched a model that was written for this review.
- Mail with a long reason, lone dots and a line like a header arrived intact. A letter that the relay deferred was tried again five minutes later, after a restart.
- Full files, with 333 waiting requests or with 998 longest messages. Each read that was timed took under 0.1 s, and the first file opened in Chromium.
- On the page: a lost reply, a late request, a hidden or offline tab, a reload in mid-typing, a decline whose request was replaced, kit marks across fingers, odd page numbers, and 600 random steps.

## 2027-01-08, a second review of the same code
This one looked where the first didn't: at accounts, invitations, notes, upgrades, due dates and the order of the mail. One small bug was found.

### Bug
**Withdrawing an invitation loses other agents' notes about that customer, with no warning.**
- Input: the admin invites `eve@example.com` as a customer, and writes "Refunded by phone already" in her file. Before she accepts, Mika, an agent, chooses "Withdraw the invitation" on People. Eve then joins with that address. This is an ordinary thing to do, since she can't create an account while she has an invitation, even one that has expired.
- Right answer: the agents can still read the note, or the withdrawal is refused. NOTES.md says that only a note's author can change or delete it, and Mika is refused if he tries to delete it himself.
- What it did: it withdrew the invitation at once, with no question and no word of the note. The old file says "There's no such customer", and her new one has no notes. The note is still saved, and `notes/list` returns it for the old id, but no screen shows it, and even its author can't delete it.

### For the owner to decide
Each was tried. None breaks a written rule, but each could hurt someone.
1. **A disabled admin can come back by an invitation that they sent earlier.** Bob, an admin, invited a second address of his as an admin, and was then disabled. Its link still worked, and he signed in as an admin. People lists the invitation, but not who sent it. Should disabling someone end their invitations?
2. **One agent can take a refund of their own from start to finish.** Mika joined again as `mika+2@example.com`, and asked for a refund of a made-up ring. As an agent, he approved it, and recorded its return and its payment. NOTES.md allows this: "One agent's approval is enough, whatever other accounts they have."
3. **A disabled customer's request looks like any other.** After a customer was disabled, the desk still said "Ready", nothing in their file said that they were disabled, and their exchange was approved. Only People shows it.
4. **A decline's letter can arrive after the approval's.** The relay deferred a decline once. The customer asked again 20 seconds later, and was approved. "Your size 11 is on its way" came first, and "We couldn't approve your request" nearly five minutes later. That names only the ring, so it reads as if the approval had been taken back.
5. **Changing the size drops the request's message.** Ask for the 11 with "Send to my new address, Katu 5", and then press "Ask for size 9". The new request has no message, so the agent's card shows none, and it's only in the history. The customer is told that the request is replaced, but not that their message goes with it.
6. **Going back to an earlier kit size is ignored.** Enter the kit's 10 as fitting well, then its 11, and then its 10 again. The last is skipped as a repeat, as NOTES.md says, so the 11 is still suggested, although the 10 fitted last.

### Tried, with nothing found
- Upgrades of the built server from two older releases, from before payments and from before the kit. Rings, history and notes were kept, waiting letters were sent, and open cases could be finished. Going back, a second server on the same folder, and a journal that was cut short or missing were each refused.
- Accounts: 100 races of two admins demoting each other, an agent inviting a member or an invited admin again, an expired code to join, and restarts with ADMIN_EMAIL naming a disabled admin or a customer. A demoted or disabled agent's open tab stopped showing the notes.
- Notes: an edit that clashed with another, an edit after its note's number was used again, typing during a slow save, and a draft while moving between files.
- Addresses with ä, an apostrophe or a plus, a refused letter ahead of a good one, and searches for Finnish names.
- The desk left open over midnight in Helsinki on a due date, its last page emptying, two requests in one file, and freeing a serial number that the wrong person had taken.
- Four screens at 360 pixels wide. In a file, a very long name or the longest badge runs a little past its edge, but everything can be read.

Backups weren't tried, since `stet deploy docker` needs a tool that this copy of Stet doesn't have.
