# Calibration Certificate Issuer

An HTTP service for a calibration lab. A technician uploads a run of paired readings. The service
fits a line by least squares, removes outliers one at a time by Grubbs' test, and issues a numbered
certificate with the fit, its standard uncertainties and the next due date. Customers sign in to view
their certificates, and get a mail two weeks before each due date. NOTES.md has the choices that
SPEC.md left open.

## Running it

    stet build
    LAB_NAME='True Measure' MAIL_FROM=lab@example.com SITE_URL=http://127.0.0.1:8080 SMTP=log \
      MANAGER_EMAIL=manager@example.com MANAGER_PASSWORD='a long password' tmp/main

`SMTP` is the mail relay's HOST:PORT, or `log` to print mail instead. `SITE_URL` is where links in
mail lead. The two `MANAGER_` settings create the first account. `HOST`, `PORT`, `DATA` (the folder
for the data, by default data/) and `TZ` (the lab's time zone) are optional. For use from other
machines, put it behind a proxy that provides TLS, and list its names in `HOSTS`.

Then sign in, add a customer and an instrument, and upload a run:

    lab() { path=$1; shift; curl -sS -b tmp/cookies -c tmp/cookies "http://127.0.0.1:8080$path" "$@"; }
    id_in() { cut -d '"' -f 4; }

    lab /login --json '{"email": "manager@example.com", "password": "a long password"}'
    customer=$(lab /api/customers --json '{"name": "Ann Ltd", "email": "ann@example.com"}' | id_in)
    gauge=$(lab /api/customers/$customer/instruments \
      --json '{"name": "Pressure gauge", "serial": "PG-7", "unit": "bar", "interval_months": 12}' | id_in)
    printf '%s\n' reference,reading 0,0.02 0,0.01 2.5,2.53 2.5,2.52 5,5.03 5,5.41 \
      7.5,7.55 7.5,7.54 10,10.05 10,10.06 > tmp/run.csv
    lab /api/instruments/$gauge/runs/job-1 -T tmp/run.csv

The reply is certificate 1, with line 7 removed as an outlier. To see its page, sign in at
http://127.0.0.1:8080/. Ann's invitation, with a link to choose her password, is in the log.

| Who | Route | What it does |
|-|-|-|
| Manager | `POST`, `GET /api/technicians` | Invites a technician by `email`, or lists them |
| | `DELETE /api/technicians/:id` | Removes one |
| Manager and technicians | `POST`, `GET /api/customers` | Invites a customer, or lists them |
| | `POST`, `GET /api/customers/:id/instruments` | Adds an instrument, which may set `min_points`, or lists them |
| | `PATCH /api/instruments/:id` | Changes it, for later certificates |
| | `PUT /api/instruments/:id/runs/:run` | Uploads a CSV file under a name of your choice, and issues its certificate |
| Those, and a customer for their own | `GET /`, `/certificates/:number` | The pages |
| | `GET /certificates/:number/document`, `…/run` | The document as issued (printable HTML), and the uploaded file |
| | `GET /api/certificates`, `…/:number`, `/api/instruments/:id/certificates` | The same as JSON |

Lists of customers, instruments and certificates take `limit`, and `from`, which is the `next` of the
page before.

## What's proved, and what isn't

Proved:
- No route or job changes or removes a certificate's record. Each new certificate gets an unused
  number, above the last one issued, and is saved with a time for its reminder.
- Given a day of issue and an interval, the due date is the first weekday on or after the day that
  many months later, or that month's last day if it's too short. It's at least 28 days away.
- Each point that was read is either kept or recorded as removed. A round removes one point, and only
  when its G is over the critical value for the points left. The minimum is always kept, and testing
  goes on until that's reached or G isn't over the critical value. Finding the furthest point, its G and the
  critical value is only tested.
- A customer's record is opened only for that customer or the lab's staff. That each route asks for
  the right person is only tested.

Checked on every change: only staff change customers, instruments and certificates, an instrument
stays with its customer, and a reminder isn't dropped before its time.

Only tested:
- Reading the file, the fit and its uncertainties, and Grubbs' statistic. They're compared with
  NIST's certified Norris results, the published critical values, and a separate reference in
  test/run.py, which also sends the largest run.
- What documents, pages and mail say, and that they get the right dates.
- That certificates, their files and reminders survive crashes, full disks and uploads at the same
  time, and that reminders outlast an outage of the mail relay.
