# Calibration Certificate Issuer

An HTTP service for a calibration lab. A technician uploads a run of paired readings. The service
fits a line by least squares, removes outliers one at a time by Grubbs' test, and issues a numbered
certificate with the fit, its standard uncertainties and the next due date. If the instrument has an
accuracy, the certificate also says whether it's within its tolerance. Customers sign in to view their
certificates, and get a mail two weeks before each due date. NOTES.md has the choices that SPEC.md left
open.

## Running it

    stet build
    LAB_NAME='True Measure' MAIL_FROM=lab@example.com SITE_URL=http://127.0.0.1:8080 SMTP=log \
      MANAGER_EMAIL=manager@example.com MANAGER_PASSWORD='a long password' tmp/main

`SMTP` is the HOST:PORT of a mail relay that offers TLS, or `log` to print mail instead. If the relay
needs a login, set `SMTP_LOGIN` to `user:password@HOST`, with the same HOST and no port. A malformed one
stops the server at its start. `SITE_URL` is where links in mail lead. The two `MANAGER_` settings create
the manager. `HOST`, `PORT`, `DATA` (the folder for the data, by default data/) and `TZ` (the lab's
time zone) are optional. For use from other machines, put it behind a proxy that provides TLS, and list
its names in `HOSTS`, with `STET_BEHIND_PROXY=https`.

To replace the manager, restart with another `MANAGER_EMAIL` and `MANAGER_PASSWORD`. Every other manager
is shut out before any request is served, and their certificates and technicians stay. Naming an earlier
manager lets them back in, with their own password. If `MANAGER_EMAIL` is unset, nobody's access changes.
**Nor does it if the account can't be created,** as with a technician's or a customer's address, or a short
or common password. The server then starts with a warning in its log, so check that the new manager can
sign in.

**Restoring an old backup gives numbers out again.** The certificates that were issued since are
forgotten, and the next uploads get their numbers.

Once it's running, sign in, add a customer and an instrument, and upload a run:

    lab() { path=$1; shift; curl -sS -b tmp/cookies -c tmp/cookies "http://127.0.0.1:8080$path" "$@"; }
    id_in() { cut -d '"' -f 4; }

    lab /login --json '{"email": "manager@example.com", "password": "a long password"}'
    customer=$(lab /api/customers --json '{"name": "Ann Ltd", "email": "ann@example.com"}' | id_in)
    gauge=$(lab /api/customers/$customer/instruments \
      --json '{"name": "Pressure gauge", "serial": "PG-7", "unit": "bar", "interval_months": 12}' | id_in)
    printf '%s\n' reference,reading 0,0.02 0,0.01 2.5,2.53 2.5,2.52 5,5.03 5,5.41 \
      7.5,7.55 7.5,7.54 10,10.05 10,10.06 > tmp/run.csv
    lab /api/instruments/$gauge/runs/job-1 -T tmp/run.csv

The reply is certificate 1, with line 7 removed as an outlier. To see its page, sign in at
http://127.0.0.1:8080/. Ann's invitation, with a link to choose her password, is in the log.

Grubbs' test can miss a typing slip that drags the line to itself, as at either end of a short run. So
once it has stopped, a run whose scatter is more than a twentieth of the span of the kept readings gets
422 `wide_scatter`, with the line to check. **A smaller slip can still stay in.** If the readings are
right and the gauge is bad, upload the run with `?confirm_scatter=true`. Its page and document then say
so, and its JSON has `scatter_confirmed: true`, which is false on every other certificate.

Write values with a decimal point. A decimal comma splits a value in two, and its decimals can land in
an ignored column. So a run gets 422 `bad_run` if none of its references or readings has a point, and one
of them is directly followed by an ignored cell of only digits. `confirm_scatter` doesn't override that.
If the values really are whole, write one as 10.0. **One stray comma in a file that has points can still
get through.** So can a file whose commas only ever push a negative value into the ignored column, as
`-2,5,-2` does under `reference,reading,note`.

To get a verdict, give the instrument an accuracy. A certificate can't be withdrawn, so preview the run:

    lab /api/instruments/$gauge -X PATCH --json '{"accuracy": {"tolerance": "0.1", "resolution": "0.01",
      "standard": "Deadweight tester DW-2", "standard_uncertainty": "0.005"}}'
    lab /api/instruments/$gauge/preview --data-binary @tmp/run.csv

That's `inconclusive`, since line 7 is outside the tolerance even though it was removed. An accuracy may
also have a `tolerance_percent`, of |reference|, which is added to `tolerance`. A PATCH changes only the
members that it gives, and `"accuracy": null` removes it. Units are compared exactly, and never converted.
So a PATCH that changes `unit` has to give `tolerance`, `resolution` and `standard_uncertainty` again, or
remove the accuracy. Otherwise it gets 409 `unit_needs_accuracy`.

A certificate's `verdict` is `pass`, `inconclusive` or `fail`, by the rule in NOTES.md. Its `levels` have
one entry for each reference value, lowest first, with `reference`, `count`, `from_removed`, `error`,
`uncertainty` (at k = 2), `tolerance`, `lines_outside` and `verdict`. Its page, its document, its reminder
and each list of certificates give the verdict too. One that was issued without an accuracy has a null
`verdict` and no levels.

When a customer sells an instrument, move it to the buyer:

    buyer=$(lab /api/customers --json '{"name": "Bob Ltd", "email": "bob@example.com"}' | id_in)
    lab /api/instruments/$gauge/move --json "{\"customer_id\": \"$buyer\"}"

Its certificates so far stay the seller's. The buyer gets its reminder, with the due date but without the
seller's name, verdict or link. **If the seller has already had that reminder, the buyer gets none.**

| Who | Route | What it does |
|-|-|-|
| Manager | `POST`, `GET /api/technicians` | Invites a technician by `email`, or lists them |
| | `DELETE /api/technicians/:id` | Removes one |
| | `PATCH /api/customers/:id` | Changes a customer's `name`, `email` or both. A new name is for later certificates, and ends and sends nothing. A new address ends their sessions, password and mailed links, is sent an invitation, and has their undelivered reminders tried again |
| Manager and technicians | `POST`, `GET /api/customers` | Invites a customer, or lists them |
| | `POST`, `GET /api/customers/:id/instruments` | Adds an instrument, which may set `min_points` and `accuracy`, or lists them |
| | `PATCH /api/instruments/:id` | Changes it, for later certificates |
| | `POST /api/instruments/:id/move` | Moves it to the customer with that `customer_id`, and tries its undelivered reminder again, to them |
| | `PUT /api/instruments/:id/runs/:run` | Uploads a CSV file under a name of your choice, and issues its certificate. It has to be whole, so any `Content-Range` gets 400, even on a repeat |
| | `POST /api/instruments/:id/preview` | Takes a file and `confirm_scatter` as an upload does, and answers with its `analysis`, `scatter_confirmed`, `verdict` and `levels`. It stores nothing |
| | `GET /api/reminders/undelivered` | Lists all the reminders that were given up, with `number`, `customer_id`, `due` and `reason`, lowest number first |
| | `POST /api/customers/:id/reminders` | Answers 202, and tries that customer's undelivered reminders again |
| Those, and a customer for their own | `GET /`, `/certificates/:number` | The pages |
| | `GET /certificates/:number/document`, `…/run` | The document as issued (printable HTML), and the uploaded file |
| | `GET /api/certificates`, `…/:number`, `/api/instruments/:id/certificates` | The same as JSON |

Lists of customers, instruments and certificates take `limit`, and `from`, which is the `next` of the
page before.

## Limits
- Every certificate stays in memory. Once that's full, uploads get 507, and sign-ins can too. About 300 of
  the largest runs fill 200 MB.
- A crash just as the relay takes a reminder can make it arrive twice. A relay that hangs up without
  confirming can be handed one reminder many times.
- Changing an instrument's interval doesn't move a reminder that's already set.
- To correct a seller's certificate, move the instrument back for the upload.
- A customer who misses their invitation has to be added again, since "Forgot your password?" sends them
  nothing.
- An address such as ann@müller.de doesn't sign in under its `xn--` spelling.

## What's proved, and what isn't

The proofs say that an answer is right if one is given, and not that one always is. They trust the
libraries for big integers, dates, time zones and the store. Those about saved data cover every route and
job, but not what an earlier version saved. Only src/state.stet can edit customers, certificates,
instruments and the schedule of reminders, and a new method there could get round four of the proofs:
those on a certificate's results, on queuing a reminder's mail, and on which routes move an instrument
and rename a customer.

Proved of the results, given the points that were read:
- A run is analyzed if it has the minimum number of points and two different references, and is
  otherwise refused.
- The line is the least-squares line through the points that were kept: no line has a smaller sum of
  squared residuals. The slope, the offset, the residuals, the scatter and the two uncertainties follow
  the textbook's formulas. Each is worked out as an exact fraction, and rounded only in the final
  division and any square root. That the division gives the nearest float, and that it's always within
  a float's range, is only tested.
- Each point is either kept or recorded as removed. A round removes the point that's furthest from
  the line through those left, the first in a tie, and records that point's G. It does so only if G is
  over the critical value for that many points. The minimum is always kept, and testing goes on until
  that's reached or G isn't over the critical value. The critical value itself is only tested. This
  doesn't mean that every bad reading is removed.
- A removal always leaves enough for a line. That rests on the critical value being above zero, which
  is checked on every call.

Proved of what's saved:
- A certificate has the SHA-256 of the uploaded file, and the results for the points that were read
  from it, under its instrument's minimum: the fit, the kept points, each round in order, and the
  reason for stopping.
- It's marked as confirmed if, and only if, the scatter of the kept points, as it lists them, is more
  than a twentieth of their readings' span, compared exactly. An upload saves one with that mark only if
  it has `confirm_scatter=true`. That other runs aren't refused, and which line a refusal names, is only
  tested.
- It has a verdict just if it has an accuracy. It then has one level for each different reference among
  the points that it lists, kept or removed, lowest first. Each has the reference as it was first
  written, and the count, the lines outside and the verdict that the rule in NOTES.md gives, compared
  exactly. Its error, uncertainty and tolerance are exact until the final rounding, as the fit is. The
  certificate fails just if a level does, and passes just if they all do.
- It says pass only if every reading that it lists, kept or removed, is within tolerance, and so is each
  level's error with its uncertainty added. Reading a number's text into its value is only tested.
- It belongs to whoever is its instrument's customer when it's saved, and has that customer's name and
  that instrument's details and accuracy as they are then.
- Its due date is its day of issue plus its interval, moved back to the month's last day if needed, and
  then forward to a weekday. That's at least 28 days away. That the day of issue is today, in the lab's
  zone, is only tested.
- The numbers are 1, 2, 3 and so on in the order of saving, with none skipped or used twice. No
  certificate's record is changed or removed. Restoring an old backup can undo both.
- Each certificate is saved with a reminder, set for 6 to 21 days before it's due. The function that
  picks the time gives nine hours into the 14th day before, in the zone that it's given. That it's
  given the lab's zone, and that this exact time is the one that's saved, is only tested.
- A reminder leaves the schedule only when the mail queue is asked to send it. It counts as delivered
  only if the relay took its mail. If it's given up, it's recorded as undelivered or queued again. That
  the queue holds the right reminder and keeps trying it, when it's given up, and what the list of
  undelivered ones shows are only tested.
- A reminder is skipped as superseded only after a check for a newer certificate. That the check is
  right, and looks at the same instrument, is only tested.
- An instrument is never removed, and is only ever given to a customer. Adding or changing one leaves
  each with the customer that it had, so only the route for a move changes that. A move keeps its details
  and accuracy. That it goes to the customer who was asked for is only tested.
- Adding a customer leaves every existing one's name as it was, so only the PATCH of a customer renames
  one. That only the manager may, and that a second name at an invited address is refused and isn't given
  the first one's id, are only tested.

Proved of who sees what:
- Only staff change customers, instruments and certificates.
- A request can open a customer's record only as that customer or as the lab's staff. Looking up someone
  else's gets the very refusal that a missing one does. Who counts as staff, and that each route asks as
  the right person and gives nothing away by other means, are only tested. The reminders, the indexes
  and the rules on saved data can read anyone's record.
- Each try at a reminder is mailed only to whoever has the instrument, going by the data that it read.
  That it reads the data afresh each time is only tested.
- The details that are gathered for a buyer's reminder have only the due date from the seller's
  certificate. That the mail itself tells the buyer nothing more of it, and names the right instrument,
  is only tested.
- The one function with which staff can change an account's address also removes its password. That
  this ends the sessions and the mailed links is the library's work, and is only tested.

The compiler checks that a preview saves nothing.

Checked on every change, and not proved:
A reminder isn't dropped before its time, and leaves neither the schedule nor the undelivered ones
without some mail waiting for its instrument's customer. An undelivered one is listed under that customer,
and a move leaves none of its instrument's on the list. A new name, serial number or unit is one line.

Only tested:
- Reading the file into points, and so that none of its readings is lost before the fit, and that
  decimal commas and parts of files are refused.
- The critical values, against the published table and a separate reference in test/run.py, which
  covers nearly every size of run. That reference and NIST's certified Norris results also check the fit
  from end to end, and that reference checks the refusal of mistyped runs, and the levels.
- That a bad accuracy is refused, that a PATCH changes only the members that it gives, and that none
  carries an accuracy's numbers over to another unit.
- That a preview gives an upload's results and refusals. Both get them from one function.
- That a certificate from before verdicts has none, and keeps its document. test/upgrade.py starts the
  server on data that the version before wrote. It also has data with two managers, labels of two lines
  and a certificate for decimal commas.
- That a replaced manager has no way in, and that the lab keeps a working one, for drawn restarts and
  with faults during a restart.
- What documents, pages, JSON and mail say, and that the stored run file is the one that was uploaded.
- That each instrument's latest certificate gets one reminder, on its day and to whoever has it then,
  or else is listed as undelivered until it's tried again. That's compared with a model, for several
  customers, instruments and moves.
- That no session, password or link outlasts a change of address, for drawn histories and in races.
- That the relay gets its login, and that a malformed one stops the server without being shown.
- That a customer gets the same replies whether or not another has just been issued a certificate,
  even for an instrument that they sold.
- That certificates, their files and reminders survive crashes, full disks and uploads at the same
  time, and that reminders outlast an outage of the mail relay.
