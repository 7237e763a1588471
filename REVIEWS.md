# Reviews

## 2027-01-07, at 308ee93
**No bug found.**

### What was tried
On the built server:
- Run files with a byte-order mark, each kind of line end, ditto marks, notes of several lines, the
  same content twice and huge exponents. Also 600 runs of the largest and smallest values, and odd run
  names, labels, addresses and PATCH bodies.
- A stranger, another customer, a removed technician and another site's page. The buyer's and the
  seller's lists after a move, a page at a time.
- 3,000 uploads, repeats and moves from 12 callers, with five kills. The numbers had no gaps, every
  certificate that was answered was kept, and each customer listed just their own.
- An upload that's cut off, a second server on the same data, and each data file cut short, altered or
  removed. Damage that mattered gave 503 or stopped the start, and never a wrong file.
- The largest run, with 1,990 removals, took 0.9 s, and eight at once took 1.8 s.

In simulated time, with tests that aren't committed: a relay that's slow, hangs up, or answers 421, 535,
552 or 554; 40 failing reminders ahead of a good one; odd names in a subject; a clock that jumps on and
back; and a server that's down until after the due date.

### For the owner to decide
Each of these was seen, and could hurt someone. They follow README.md and NOTES.md, or a fair reading
of them, so they aren't counted as bugs. The worst come first.

1. **A buyer may never learn the due date, or that the gauge failed.** Move a gauge to Bob after Ann's
   reminder has gone. Bob gets no mail, his list of certificates is empty, and nothing is listed for the
   lab to follow up. Move a failed gauge earlier, and his reminder says only that it's due, on
   2028-03-01. Both are open questions in NOTES.md.
2. **A seller's wrong certificate can't be corrected.** Certify Ann's gauge as `pass`, move it to Bob,
   and upload a corrected run, which fails. The correction is Bob's. Ann's list still shows hers as the
   latest, with `pass` and its due date, and its page has no warning.
3. **Two customers with one address become one.** Add First Ltd at agent@example.com, and certify a
   gauge. Before the invitation is accepted, add Second Ltd at that address. That gets 201, as a new
   customer would, but with First Ltd's id. First Ltd is renamed, and whoever accepts sees its
   certificate.
4. **A typing slip can be certified with no warning.** In `0,0.01` `2.5,2.51` `5,5.01` `7.5,7.51`
   `10,10.91`, the last reading should be 10.01. The run gets 201, with a slope of 1.072 in place of 1.
   With a tolerance of 0.1, a preview gives that good gauge `fail`.
5. **Restoring a backup gives a number out twice.** Copy the data, issue certificate 1, restore the copy
   and upload another run. That's certificate 1 too.
6. **A coarse gauge can be certified with no uncertainty.** The nine points `0,0` to `8,8`, and `4,5`,
   lose the last as an outlier. The uncertainties of the slope and the offset are then both 0.
7. **A reminder can arrive many times.** NOTES.md warns only of twice, after a crash. A relay that takes
   the whole mail and hangs up without confirming it was handed 15 copies in the first hour, and the tries
   go on for 14 days. The copies share a message id, so many mailboxes would hide them.

### What's called proved
Two slips were made in a scratch copy, and all 112 claims were still proved. Neither is in the program,
and README.md now says that these parts are only tested.
- `reminders.mail_for` looked up the seller's certificate, and put their name in the buyer's mail.
- `State.is_latest` miscounted, so that an instrument's latest certificate was taken as superseded, and
  would get no reminder.

## 2027-01-07, at 0377c5b
**No bug found.** This review looked where the one above didn't. It doesn't check what's called proved.

### What was tried
On the built server:
- The printed slope, offset and uncertainties, and each level's error, U and T, against exact fractions.
  That was 1,419 drawn runs, with steps from 10⁻¹² to 10⁹. Each page agreed with its document.
- 1,500 certificates of 2,000 levels each, on one instrument, before and after a move. Every list and
  page took under 10 ms, a restart took 1.5 s, and the buyer's `next` gave away none of the seller's.
- Uploads until memory was full, and five SIGTERMs during uploads, with `DATA` reached through a link.
  No certificate that was answered was lost.
- A technician who's removed while their file is arriving, and while it's being fitted. Both were refused.
- HEAD, ranges and ETags on a download, as a stranger and as another customer; reused idempotency keys;
  ways to spell `confirm_scatter`; markup in labels; and gzip, multipart, a doubled file and a
  certificate's own document as a run.
- Bad settings, a second manager, and signing in and out with a TLS proxy's headers.

In simulated time, with tests that aren't committed: invitations that expire or are rejected; the hour
of a reminder in zones east and west; and 300 reminders in an outage, during which 100 instruments were
moved, 50 were certified again, the address was changed and the power failed. Each address got the
right number of mails.

### For the owner to decide
Each of these was seen, and none is counted as a bug. The worst come first. The seven above still stand.

1. **A manager can't be removed.** Start the server with a new `MANAGER_EMAIL`. The old manager's session
   still works, and lists every customer. The new one gets 404 from `DELETE /api/technicians/:id` and
   `PATCH /api/customers/:id` with their id, and no list shows them.
2. **A customer who misses the week's invitation is locked out, and nobody is told.** Their reminder
   still comes, with a link to the certificate. "Forgot your password?" answers "If that address has an
   account, a link is on its way", and sends nothing. The lab's list doesn't show who hasn't joined, or
   that the relay rejected an invitation. Adding the address again does send a new one.
3. **A PATCH can leave an accuracy or a reminder out of date.** Change `unit` from bar to kPa, and the
   tolerance of 0.1 stays, now a hundred times as tight. Correct the serial number and cut the interval
   from 12 months to 3, and the only reminder comes for the old date, with the old serial number.
4. **Decimal commas can give a false pass.** Under `reference,reading,note`, type `0,0,42` `2,2,43`
   `5,5,44` `7,7,45` `10,10,46`, meaning readings such as 0.42 and no notes. The decimals are taken as
   notes, and with a tolerance of 0.1 the certificate says `pass`. It takes a spare column that no row uses.
5. **Part of a file can be certified.** A PUT of run G's first 80 bytes, with a `Content-Range` that says
   there are more, gets 201 and uses up a number.
6. **Full memory stops sign-ins too.** Every certificate stays in memory. With
   `STET_MEMORY=200M`, uploads of the largest run first got 507 after 302 of them. After 500 more tries,
   a customer's sign-in got 507 too, and still did two minutes later, while `/healthz` answered 200.
   README.md doesn't mention the limit.
7. **README.md's steps for a proxy don't start the server.** With `HOSTS=lab.example.com` it stops, and
   asks for `STET_BEHIND_PROXY=https`, which README.md leaves out. With that, it works.
8. **An address such as ann@müller.de signs in only as it was written.** `ann@xn--mller-kva.de`, which a
   browser's email field may send in its place, is refused. No browser was tried.
