# Calibration Certificate Issuer

This is an HTTP service for a calibration lab. A technician uploads a run of paired readings: each
reference value, and what the instrument showed. The service fits a line by least squares, removes
outliers one at a time by Grubbs' test, and issues a numbered certificate with the fit, its standard
uncertainties and the next due date. If the instrument has an accuracy, the certificate also says whether
it's within its tolerance. Customers sign in to view their certificates, and get one reminder by mail two
weeks before each due date.

## Your first certificate
Build the server and start it. With `SMTP=log`, it prints its mail instead of sending it.

    stet build
    LAB_NAME='True Measure' MAIL_FROM=lab@example.com SITE_URL=http://127.0.0.1:8080 SMTP=log \
      MANAGER_EMAIL=manager@example.com MANAGER_PASSWORD='a long password' tmp/main

In a second terminal, in the same folder, sign in, add a customer and an instrument, and upload a run:

    lab() { path=$1; shift; curl -sS -b tmp/cookies -c tmp/cookies "http://127.0.0.1:8080$path" "$@"; }
    id_in() { cut -d '"' -f 4; }

    lab /login --json '{"email": "manager@example.com", "password": "a long password"}'
    customer=$(lab /api/customers --json '{"name": "Ann Ltd", "email": "ann@example.com"}' | id_in)
    gauge=$(lab /api/customers/$customer/instruments \
      --json '{"name": "Pressure gauge", "serial": "PG-7", "unit": "bar", "interval_months": 12}' | id_in)
    printf '%s\n' reference,reading 0,0.02 0,0.01 2.5,2.53 2.5,2.52 5,5.03 5,5.41 \
      7.5,7.55 7.5,7.54 10,10.05 10,10.06 > tmp/run.csv
    lab /api/instruments/$gauge/runs/job-1 -T tmp/run.csv

The reply is certificate 1, with line 7 removed as an outlier. To see its page, sign in at
http://127.0.0.1:8080/. Ann's invitation, with a link to choose her password, is in the log.

## Getting a verdict
To get a verdict, give the instrument an accuracy. A certificate can't be withdrawn, so preview the run:

    lab /api/instruments/$gauge -X PATCH --json '{"accuracy": {"tolerance": "0.1", "resolution": "0.01",
      "standard": "Deadweight tester DW-2", "standard_uncertainty": "0.005"}}'
    lab /api/instruments/$gauge/preview --data-binary @tmp/run.csv

That's `inconclusive`, since line 7 is outside the tolerance even though it was removed. An accuracy may
also have a `tolerance_percent`, of |reference|, which is added to `tolerance`. A PATCH changes only the
members that it gives, and `"accuracy": null` removes it. Units are compared exactly, and never converted.
So a PATCH that changes `unit` has to give `tolerance`, `resolution` and `standard_uncertainty` again, or
remove the accuracy. Otherwise it gets 409 `unit_needs_accuracy`.

A certificate's `verdict` is `pass`, `inconclusive` or `fail`, by the rule in NOTES.md. Its `levels` have
one entry for each reference value, lowest first, with `reference`, `count`, `from_removed`, `error`,
`uncertainty` (at k = 2), `tolerance`, `lines_outside` and `verdict`. Its page, its document, its reminder
and each list of certificates give the verdict too. One that was issued without an accuracy has a null
`verdict` and no levels.

## Moving an instrument
When a customer sells an instrument, move it to the buyer:

    buyer=$(lab /api/customers --json '{"name": "Bob Ltd", "email": "bob@example.com"}' | id_in)
    lab /api/instruments/$gauge/move --json "{\"customer_id\": \"$buyer\"}"

Its certificates so far stay the seller's. The buyer gets its reminder, with the due date but without the
seller's name, verdict or link. **If the seller has already had that reminder, the buyer gets none.**

## Mistakes in a run
Grubbs' test can miss a typing slip that drags the line to itself, as at either end of a short run. So
once it has stopped, a run whose scatter is more than a twentieth of the span of the kept readings gets
422 `wide_scatter`, with the line to check. **A smaller slip can still stay in.** If the readings are
right and the gauge is bad, upload the run with `?confirm_scatter=true`. Its page and document then say
so, and its JSON has `scatter_confirmed: true`, which is false on every other certificate.

Write values with a decimal point. A decimal comma splits a value in two, and its decimals can land in
an ignored column. So a run gets 422 `bad_run` if none of its references or readings has a point, and one
of them is directly followed by an ignored cell of only digits. `confirm_scatter` doesn't override that.
If the values really are whole, write one as 10.0. **One stray comma in a file that has points can still
get through.** So can a file whose commas only ever push a negative value into the ignored column, as
`-2,5,-2` does under `reference,reading,note`.

## Routes
NOTES.md has the finer rules, such as what a run's file may hold and when a reminder is given up.

| Who | Route | What it does |
|-|-|-|
| Manager | `POST`, `GET /api/technicians` | Invites a technician by `email`, or lists them |
| | `DELETE /api/technicians/:id` | Removes one |
| | `PATCH /api/customers/:id` | Changes a customer's `name`, `email` or both. A new name is for later certificates, and ends and sends nothing. A new address ends their sessions, password and mailed links, is sent an invitation, and has their undelivered reminders tried again |
| Manager and technicians | `POST`, `GET /api/customers` | Invites a customer, or lists them |
| | `POST`, `GET /api/customers/:id/instruments` | Adds an instrument, which may set `min_points` and `accuracy`, or lists them |
| | `PATCH /api/instruments/:id` | Changes it, for later certificates |
| | `POST /api/instruments/:id/move` | Moves it to the customer with that `customer_id`, and tries its undelivered reminder again at once, to them |
| | `PUT /api/instruments/:id/runs/:run` | Uploads a CSV file under a name of your choice, and issues its certificate. It has to be whole, so any `Content-Range` gets 400, even on a repeat |
| | `POST /api/instruments/:id/preview` | Takes a file and `confirm_scatter` as an upload does, and answers with its `analysis`, `scatter_confirmed`, `verdict` and `levels`. It stores nothing |
| | `GET /api/reminders/undelivered` | Lists all the reminders that were given up, with `number`, `customer_id`, `due` and `reason`, lowest number first |
| | `POST /api/customers/:id/reminders` | Answers 202, and tries that customer's undelivered reminders again |
| Those, and a customer for their own | `GET /`, `/certificates/:number` | The pages |
| | `GET /certificates/:number/document`, `…/run` | The document as issued (printable HTML), and the uploaded file |
| | `GET /api/certificates`, `…/:number`, `/api/instruments/:id/certificates` | The same as JSON |

Lists of customers, instruments and certificates take a `limit` of 1 to 200, and `from`, which is the
`next` of the page before.

## Running it for a lab

| Setting | What it's for |
|-|-|
| `LAB_NAME`, `MAIL_FROM` | These are the lab's name, and the address that its mail comes from. |
| `SITE_URL` | Links in mail lead here. |
| `SMTP` | This is the HOST:PORT of a mail relay that offers TLS, or `log`. |
| `SMTP_LOGIN` | If the relay needs a login, give `user:password@HOST`, with the same HOST and no port. A malformed one stops the server at its start. |
| `MANAGER_EMAIL`, `MANAGER_PASSWORD` | These create the manager. |
| `HOST`, `PORT`, `DATA`, `TZ` | These are optional. They say where to listen (127.0.0.1 and 8080), where to keep the data (data/), and the lab's time zone. |
| `HOSTS`, `STET_BEHIND_PROXY` | To serve other machines, put it behind a proxy that provides TLS, list its names in `HOSTS`, and set `STET_BEHIND_PROXY=https`. |

To replace the manager, restart with another `MANAGER_EMAIL` and `MANAGER_PASSWORD`. Every other manager
is shut out before any request is served, and their certificates and technicians stay. Naming an earlier
manager lets them back in, with their own password. If `MANAGER_EMAIL` is unset, nobody's access changes.
**Nor does it if the account can't be created,** as with a technician's or a customer's address, or a short
or common password. The server then starts with a warning in its log, so check that the new manager can
sign in.

## Limits
- **Restoring an old backup gives numbers out again.** The certificates that were issued since are
  forgotten, and the next uploads get their numbers.
- Every certificate stays in memory. Once that's full, uploads get 507, and sign-ins can too. About 300 of
  the largest runs fill 200 MB.
- A crash just as the relay takes a reminder can make it arrive twice. A relay that hangs up without
  confirming can be handed one reminder many times.
- Changing an instrument's interval doesn't move a reminder that's already set.
- To correct a seller's certificate, move the instrument back for the upload.
- A customer who misses their invitation has to be added again, since "Forgot your password?" sends them
  nothing.
- An address such as ann@müller.de doesn't sign in under its `xn--` spelling.

## What's proved, and what's only tested
`stet prove --thorough` checks the proofs, and `stet test --thorough --scripts` runs the tests.

A proof says that an answer is right if one is given, and not that one always is. The proofs trust the
libraries for big integers, dates, time zones and the store. They don't cover what an earlier version
saved, or a restored backup.

### Proved
- **The fit.** A certificate has the uploaded file's SHA-256, and the results for the points that were
  read from it. Its line is the least-squares line through the kept points, with the textbook's
  uncertainties. Each value is exact until the final division and any square root.
- **Outliers.** Each point is kept or recorded as removed. A round removes the furthest point, and only if
  its G is over the critical value. Testing goes on until it isn't, or only the minimum is left.
- **Wide scatter.** A certificate is marked as confirmed just if its scatter is wide, and only an upload
  with `confirm_scatter=true` can save such a one.
- **Verdicts.** The levels and the verdict follow the rule in NOTES.md. A certificate says pass only if
  every reading that it lists, even a removed one, is within tolerance, and so is each level's error with
  its uncertainty added.
- **Certificates.** They're numbered 1, 2, 3 and so on, and no record of one is changed or removed. Each
  has its instrument's details, customer and customer's name as they were when it was saved. Its due date
  follows from its day of issue and its interval, as SPEC.md says.
- **The lab's records.** Only a staff role can change customers, instruments and certificates. Only the
  PATCH of a customer renames one. An instrument is never removed, and only a move changes its customer,
  which leaves its details alone.
- **Reminders.** Each certificate is saved with a reminder, set for 6 to 21 days before it's due. That
  leaves the schedule only when the mail queue is asked to send it, and counts as delivered only if the
  relay took it. One that's given up is recorded as undelivered or queued again. Each try goes only to
  whoever has the instrument, going by the data that it read.
- **Privacy.** The function through which routes open a customer's record opens it only for that customer
  or for staff. Looking up someone else's gets the same refusal as a missing one.

The compiler also checks that a preview saves nothing.

### Checked as the server runs, but not proved
- A new name, serial number or unit is one line.
- A reminder isn't dropped before its time, and leaves neither the schedule nor the undelivered list
  without some mail waiting for its instrument's customer. An undelivered one is listed under that
  customer, and a move leaves none of its instrument's on the list.

### Only tested
Everything else is only tested. These matter most:
- **Reading a file.** No reading is lost or misread, bad files are refused and good ones aren't, and a
  preview answers as an upload would.
- **Critical values and rounding.** These are compared with the published table, NIST's Norris results,
  and a separate reference in test/run.py.
- **What people are shown.** Pages, documents, JSON and mail say what was saved, the stored run file is the
  one that was uploaded, and the day of issue is today in the lab's zone.
- **Who may do what.** Each route asks as the right person, and tells a customer nothing of another's
  certificates. A buyer's reminder gives only the due date of the seller's. No session, password or link
  outlasts a change of address, and a replaced manager has no way in.
- **Delivery.** Each instrument's latest certificate, and no other, gets one reminder on its day, or is
  listed as undelivered. That's compared with a model.
- **Accuracies.** A bad one is refused, and its numbers never carry over to another unit.
- **Failures and upgrades.** Certificates, their files and reminders survive crashes, full disks, uploads
  at the same time and an outage of the relay. Data that earlier versions wrote still opens.
