# Notes

## Open questions about the spec
- **What is the minimum number of points?** The spec gives none. Each instrument has its own, which
  is 5 unless the lab says otherwise, and never under 3. A run with fewer points is refused.
- **Which form of Grubbs' test?** The textbook one, two-sided at 5%, on the residuals of the line.
  The line is fitted again after each removal. It makes no allowance for a point's leverage, so a
  bad reading at the very end of the range is harder to catch than one in the middle.
- **Should an uncertainty have a floor?** It comes from the scatter alone, as the spec says. A coarse
  gauge whose readings all lie on the line but one loses that one as an outlier, and is certified
  with an uncertainty of zero. The certificate says that resolution and the reference standard's own
  uncertainty aren't included.
- **Does a due date on a weekday move?** No: only a Saturday or a Sunday moves, to the Monday, even if
  that's in the next month. Public holidays count as weekdays.
- **When is the reminder sent?** 14 days before the due date, so that it always follows the issue.
  Only an instrument's latest certificate gets one.

## Rules that must always hold
1. No two certificates share a number, and a later one always has a higher number.
2. A certificate never changes or disappears once it's issued, and nor do its run file and document.
3. The slope, the offset and their uncertainties are those of the least-squares line through the
   points that were kept.
4. No reading is dropped silently. Each round removes at most one, only if Grubbs' test finds it
   significant, and never so that fewer than the minimum remain.
5. The due date is the issue date plus the interval, moved back to the month's last day if needed, and
   then forward to a weekday.
6. A customer sees only their own certificates, and only the lab can issue one.
7. A customer is reminded before each instrument falls due, even if the server restarts.
