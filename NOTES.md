# Notes

## Rules that must always hold
1. Certificates are numbered from 1 in the order of issue, and no number is skipped or shared.
2. A certificate never changes or disappears, and nor do its run file and document. It belongs for good
   to whoever was its instrument's customer when it was issued. It has that customer's name, and that
   instrument's details, interval, minimum and accuracy, as they were then.
3. The slope, the offset and their uncertainties are those of the least-squares line through the
   points that were kept.
4. No reading is dropped silently. Each round removes at most one, only if Grubbs' test finds it
   significant, and never so that fewer than the minimum remain.
5. The due date is the issue date plus the interval, moved back to the month's last day if needed, and
   then forward to a weekday.
6. A customer sees only their own certificates, and only the lab can issue one.
7. Whoever has an instrument when its reminder is sent is reminded before it falls due, even if the
   server restarts, as long as the relay takes the mail. Its latest reminder is always waiting,
   delivered or listed as undelivered. After a move the seller gets none, unless it was already being
   handed to the relay.
8. No new certificate has a scatter of more than a twentieth of the span of its kept readings, compared
   exactly, unless that was confirmed and it says so.
9. No certificate says pass unless every level's error, with its uncertainty added, is within
   tolerance, and so is every reading in the file, even a removed one.
10. A preview stores nothing and uses no number. It gives the results that a new upload of that file
    would get at that moment.
11. An instrument has exactly one customer at any time, and only a move by staff changes which.
12. An accuracy's numbers never carry over to another unit without being given again.
13. Adding a customer never renames an existing one.
14. Once a customer's address is changed, nothing that was sent to the old one, and no session or
    password from before, opens their certificates.
15. A replaced manager can do nothing, and a restart never takes away the lab's last working manager.

## Other rules
These are the ones that neither SPEC.md nor README.md gives.

### Uploads
- A run is CSV in UTF-8, with commas, and a header that names `reference` and `reading` in any order
  or case. Other columns and blank rows are ignored. Any other bad row refuses the whole run, with 422.
  So does a quoted cell that may hide rows, as between ditto marks: one with a line break, a comma, and
  a number that stands alone between commas or line breaks.
- A run needs two different references, and its instrument's minimum number of points, which is 5
  unless the lab says otherwise, and never under 3. It may have 2,000 points, 1,000 columns and 2 MB,
  and a value may have 30 digits on each side of its point.
- An instrument's files may add up to 1 GiB. A preview doesn't look at how much of that is left.
- Each instrument has its own run names, and a refused run uses up neither its name nor a number. The
  same file under the same name gets the same certificate, with 200, whether or not it has
  `confirm_scatter`. A different file under that name gets 409.
- An upload may get 503 if its instrument is changed or moved, or its customer is renamed, meanwhile. It
  issues nothing, and can be sent again.

### The fit
- Grubbs' test is the textbook one, two-sided at 5%, on the residuals of the line, which is fitted again
  after each removal. It makes no allowance for a point's leverage, and in a tie it takes the earlier
  point in the file. Once only the minimum remains, those points aren't tested, and the certificate says
  that they may include an outlier.
- The uncertainties of the slope and the offset come from the scatter alone, and have no floor. A coarse
  gauge whose readings all lie on the line but one loses that one as an outlier, and both are then zero.
  The certificate says that they don't include resolution or the reference standard's own uncertainty.
- A refusal for wide scatter names the kept point without which the others' own line has the smallest
  sum of squared residuals. It's the earliest in a tie, and never one without which the others have only
  one reference.

### Verdicts
- An accuracy's numbers are strings, written as a run's values are, with no spaces around them. Its
  tolerance and resolution are above zero, and its percentage and its standard's uncertainty aren't
  below.
- Each different reference value is a level, however it's written. It uses its n kept readings, or its
  removed ones if it has no others. Its error is their mean less the reference, its U is
  2 × √(scatter²/n + resolution²/12 + standard_uncertainty²), and its T is the tolerance plus the
  percentage of |reference|. Any of its readings that's more than T from the reference is outside.
- A level passes if |error| + U ≤ T and no reading is outside, and fails if |error| − U > T, compared
  exactly. A certificate fails if any level does, and passes if all do. Anything else is inconclusive.
  No verdict keeps a certificate from being issued, or affects its due date or when it's reminded of.
- An instrument with no accuracy has no such member in its JSON. The list page says "not assessed" of
  its certificates, and their own pages and reminders say nothing of a verdict.

### Certificates
- All customers share one series of numbers, so the gaps between a customer's own show how many the
  lab issued to others.
- An interval is 1 to 1,200 months. A due date on a Saturday or a Sunday moves to the Monday, even if
  that's in the next month. Public holidays count as weekdays.
- A certificate shows each value to the second significant digit of its uncertainty, or to whole
  units if that's finer. A level's error goes by its U, and its T isn't rounded in that way. Nor is the
  JSON, and no verdict is worked out from rounded values.
- To correct a certificate, upload another run. The earlier one is then shown as superseded.

### Reminders
- Only an instrument's latest certificate gets a reminder. That goes out nine hours into the lab's day,
  or as soon after as the server is running, even if the due date has passed by then.
- A reminder of a customer's own certificate has the names and the serial number that are on it, even
  if they've changed since. One of someone else's has only its due date, even if the verdict was fail,
  with the recipient's own name and the instrument's present name and serial number.
- A reminder is given up at once if the relay rejects the address or the message, as with 550 or 552,
  and after 14 days of any other failure. A move doesn't start those days again, and the next try goes
  to the buyer.
- Each time that a reminder is given up, it's listed as undelivered under whoever has the instrument,
  until it's tried again or the instrument gets a newer certificate. That includes one that an earlier
  version gave up within 30 days of the upgrade.
- Neither a retry nor a move repeats a reminder that the relay took, even for an old address or during
  that move.

### Moves
- A moved instrument keeps its id, details, accuracy, run names and due date. The buyer may be only
  invited, or an earlier customer. A move to its present customer changes nothing.
- An instrument's list of certificates opens for staff and its present customer, who sees only their
  own in it. A seller isn't told of the certificates that others get later, so their own last one isn't
  shown to them as superseded. It is to staff, and to the seller if they get the instrument back.

### Accounts and labels
- Each customer has one account, and an account is never both a customer's and a technician's. An
  invitation lasts a week. Until it's accepted, adding the address again under exactly the customer's
  name sends a new one. Under any other name it gets 409 `taken`, and changes and sends nothing.
- A change of address makes the customer an invited one again, with the same id, instruments and
  certificates. Their present address, in any case of its letters, changes nothing. Another account's
  gets 409, even if that's only invited, and a malformed one gets 400.
- A replaced manager's own password gets 403. Their address stays taken, so it can't become a
  technician's or a customer's. If they're named again, their old sessions and links stay ended. If they
  can't be shut out, as on a full disk, the server doesn't start.
- A label is one line of up to 200 bytes. That's any name, serial number or unit, including a run's name
  and `LAB_NAME`. U+0085, U+2028 and U+2029 count as line breaks, but a label that was already saved
  with one stays, goes on later certificates, and may be sent again unchanged.
