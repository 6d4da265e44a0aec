# Reviews

## 2027-01-08, after the neighboring size was added
One small bug was found. Neither of the brief's two rules could be broken.

### Bug
**A search doesn't find a serial number that's typed with a hyphen.**
- Input: a customer registers `AB12-CD34`, size 8, reports it as tight, and asks for an exchange. An agent types `AB12-CD34` into the desk's "Name or serial number", or People's "Name, email or serial".
- Right answer: that customer's row. NOTES.md says that a serial number's spaces and hyphens are ignored, as they are when registering and approving. An agent who has only a returned ring, or a customer's mail, finds the file this way.
- What it did: "No results" on both screens. `ab12 cd34` and `ab12cd34` each find the row.

### For the owner to decide
Each was tried. None breaks a written rule, but each could hurt someone.
1. **The serial number that was typed for one size stays when the request changes to another.** An agent packs an 11, and types its number twice. The customer then asks for the 9. Both fields keep the number, now under "the new size 9". The first Approve is refused with "this has changed since you opened it", which doesn't say what changed. A second press records that 11 as a 9, which can't be corrected, and later reports on it count as a 9's. Should a change of size empty the fields?
2. **Enter in the message field can change the size.** With an 11 waiting, typing "Please hurry" and Enter replaces it with a request for the 9. The page does say beside the button that this replaces the request, but there's no way to add a message and keep the size. A quick double press is ignored.
3. **A refund stays ready to approve after the ring has fitted another finger.** Report a 9 as both on the left index finger, ask for a refund, and then report it as fitting the right one. The customer reads "This one's a keeper", and the agent's card offers "Approve the refund" with no word of that.
4. **Serial numbers and reports are taken on trust.** After `RING01` was exchanged, the same customer registered `RINGO1`, with a letter O, and its refund was approved. A made-up second ring that's reported as loose also turns an exchange into a refund. Once that's approved, the customer can cross out the report and remove the ring, though the file still shows both.
5. **A neighboring size that's been ruled out can't be asked for,** although the ticket's words allow it. With the 8 tight and the kit's 9 tight, only a 12 is on offer. This is the open question in NOTES.md.
6. **The limits that NOTES.md states are as it says.** An agent sees nothing while a colleague is confirming a payment, so both could pay. A kit whose order was withdrawn can't be recorded as sent. A customer with 1,000 lines of history can never ask again.

### Tried, with nothing found
- On the built server: a visitor and another customer calling for someone's ring, file, notes and history. 60 races of two approvals and a change of size. An approval that was repeated across a kill and a restart.
- 1,000 random steps by 25 customers, with rings, kit reports, crossings out and approvals. What could be asked for and approved, and the desk's "outdated", matched a model that was written for this review.
- Mail with a long reason, lone dots and a line like a header arrived intact. A letter that the relay deferred was tried again five minutes later, after a restart.
- Full files, with 333 waiting requests or with 998 longest messages. Each read that was timed took under 0.1 s, and the first file opened in Chromium.
- On the page: a lost reply, a late request, a hidden or offline tab, a reload in mid-typing, a decline whose request was replaced, kit marks across fingers, odd page numbers, and 600 random steps.
