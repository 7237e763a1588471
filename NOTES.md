# Notes

## Rules that must always hold
1. No two certificates share a number, and a later one always has a higher number. They count from 1,
   with no gaps.
2. A certificate never changes or disappears once it's issued, and nor do its run file and document.
3. The slope, the offset and their uncertainties are those of the least-squares line through the
   points that were kept.
4. No reading is dropped silently. Each round removes at most one, only if Grubbs' test finds it
   significant, and never so that fewer than the minimum remain.
5. The due date is the issue date plus the interval, moved back to the month's last day if needed, and
   then forward to a weekday.
6. A customer sees only their own certificates, and only the lab can issue one.
7. A customer is reminded before each instrument falls due, even if the server restarts, as long as
   the relay takes the mail. That's whoever has the instrument when the mail is sent.
8. A certificate belongs for good to whoever was its instrument's customer when it was issued. It has
   that customer's name, and that instrument's details, interval, minimum and accuracy, as they were then.
9. No new certificate has too wide a scatter, unless it was confirmed and says so. That's a scatter of
   more than a twentieth of the span of the kept readings, compared exactly.
10. Once a customer's address is changed, nothing that was sent to the old one, and no session or
    password from before, opens their certificates.
11. An instrument's latest reminder is always waiting, delivered or listed as undelivered.
12. No certificate says pass unless every level's error, with its uncertainty added, is within
    tolerance, and so is every reading in the file, even a removed one.
13. A preview stores nothing and uses no number. It gives the results that a new upload of that file
    would get at that moment.
14. An instrument has exactly one customer at any time, and only a move by staff changes which.
15. After a move, the seller gets no reminder for that instrument, unless it was already being handed
    to the relay.
16. An accuracy's numbers never carry over to another unit without being given again.
17. A replaced manager can do nothing, and a restart never takes away the lab's last working manager.
18. Adding a customer never renames an existing one.

## Other rules
- All customers share one series of numbers, so the gaps between a customer's own show how many the
  lab issued to others.
- Each instrument has its own minimum number of points, which is 5 unless the lab says otherwise, and
  never under 3. A run with fewer points is refused.
- The uncertainties of the slope and the offset come from the scatter alone, and have no floor. A coarse
  gauge whose readings all lie on the line but one loses that one as an outlier, and both are then zero.
  The certificate says that they don't include resolution or the reference standard's own uncertainty.
- An accuracy's numbers are strings, written as a run's values are, with no spaces around them. Its
  tolerance and resolution are above zero, and its percentage and its standard's uncertainty aren't
  below. An instrument that has no accuracy has no such member in its JSON.
- Each different reference value is a level, however it's written. It uses its n kept readings, or its
  removed ones if it has no others. Its error is their mean less the reference, its U is
  2 × √(scatter²/n + resolution²/12 + standard_uncertainty²), and its T is the tolerance plus the
  percentage of |reference|. Any of its readings that's more than T from the reference is outside.
- A level passes if |error| + U ≤ T and no reading is outside, and fails if |error| − U > T, compared
  exactly. A certificate fails if any level does, and passes if all do. Anything else is inconclusive.
- A certificate is issued whatever its verdict, with its usual due date and reminder. Without an
  accuracy it has no verdict: the list page says "not assessed", and its own page and mail say nothing.
- A preview doesn't look at how full the instrument's storage is, since it stores nothing.
- Only a due date on a Saturday or a Sunday moves, to the Monday, even if that's in the next month.
  Public holidays count as weekdays.
- If an instrument is changed or moved, or its customer's name is changed, while one of its runs is
  being uploaded, that upload may get 503. It issues nothing, and can be sent again.
- Sending the same file under the same run name gets the same certificate, with 200, whether or not
  it has `confirm_scatter`. A different file under that name gets 409. Each instrument has its own run
  names.
- A certificate can't be withdrawn. To correct one, upload another run. The earlier one is then shown
  as superseded, and gets no reminder.
- A run is CSV in UTF-8, with commas, and a header that names `reference` and `reading` in any order
  or case. Other columns and blank rows are ignored. Any other bad row refuses the whole run, with 422.
- Stray quotes, such as ditto marks, can make one cell of several rows. So a run is refused if a quoted
  cell has a line break, a comma, and a number that stands alone between commas or line breaks.
- A run needs two different reference values. It may have 2,000 points, 1,000 columns and 2 MB, and a
  value may have 30 digits on each side of its point. An instrument's files may add up to 1 GiB.
- An interval is 1 to 1,200 months. A name, a serial number or a unit is one line of up to 200 bytes.
  U+0085, U+2028 and U+2029 count as line breaks, in a run's name and `LAB_NAME` too. A label that was
  already saved with one stays, goes on later certificates, and may be sent again unchanged.
- Grubbs' test is the textbook one, two-sided at 5%, on the residuals of the line, which is fitted again
  after each removal. It makes no allowance for a point's leverage.
- A run that's refused for its scatter uses up neither a number nor its name. The line that's named is
  the kept point without which the others' own line has the smallest sum of squared residuals. It's the
  earliest in a tie, and never one without which the others have only one reference.
- Of two points that are equally far out, the earlier in the file is tested first.
- Once only the minimum number of points remains, they aren't tested, and the certificate says that
  they may include an outlier.
- A certificate shows each value to the second significant digit of its uncertainty, or to whole
  units if that's finer. A level's error goes by its U, and its T isn't rounded in that way. Nor is the
  JSON, and no verdict is worked out from rounded values.
- Only an instrument's latest certificate gets a reminder, and it gets one, 14 days before it's due.
  That goes out nine hours into the lab's day, or as soon after as the server is running, even if the
  due date has passed by then. A crash just as the relay takes the mail can make it arrive twice.
- A reminder is given up at once if the relay rejects the address or the message, as with 550 or 552,
  and after 14 days of any other failure. It's then listed as undelivered until it's tried again or its
  instrument gets a newer certificate. One that's given up again is listed again.
- A reminder that an earlier version gave up is listed too, if that was within 30 days of the upgrade.
- Trying a customer's reminders again never repeats one that was delivered, even to an old address.
- Each customer has one account, and an account is never both a customer's and a technician's. An
  invitation lasts a week. Until it's accepted, adding the address again under exactly the customer's
  name sends a new one. Under any other name it gets 409 `taken`, and changes and sends nothing.
- A replaced manager's own password gets 403. Their address stays taken, so it can't become a
  technician's or a customer's. If they're named again, their old sessions and links stay ended.
- If the other managers can't be shut out, as on a full disk, the server doesn't start.
- A change of address makes the customer an invited one again, with the same id, instruments and
  certificates. Their present address, in any case of its letters, changes nothing. Another account's
  gets 409, even if that's only invited, and a malformed one gets 400.
- A moved instrument keeps its id, details, accuracy, run names and due date. The buyer may be only
  invited, or an earlier customer. A move to its present customer changes nothing.
- An instrument's list of certificates opens for staff and its present customer, who sees only their
  own in it.
- A seller isn't told of the certificates that others get later, so their own last one isn't shown to
  them as superseded. It is to staff, and to the seller if they get the instrument back.
- A reminder of a customer's own certificate has the names that are on it, even if they've changed since.
- A reminder of someone else's certificate has only its due date, even if the verdict was fail. It has
  the recipient's own name, and the instrument's present name and serial number.
- A move tries the instrument's undelivered reminder again at once, to the buyer, and it's listed under
  their id if it's given up again. One that's still being retried goes to the buyer at its next try,
  and its 14 days don't start again. One that the relay takes for the seller, even during the move,
  isn't sent again.
