#!/usr/bin/env python3
"""Starts the built server on data folders that earlier versions wrote."""
import contextlib
import hashlib
import json
import os
import subprocess
import tarfile
import urllib.error
import urllib.request

DOCUMENT_SHA256 = "4c822cb2ea804995177ad638dc9b40239ea35b1baebd45213daf707c2b8d6feb"  # as that version served it
PAIRS = "0,0.02 0,0.01 2.5,2.53 2.5,2.52 5,5.03 5,5.04 7.5,7.55 7.5,7.54 10,10.05 10,10.06"
RUN_G = "reference,reading\n" + PAIRS.replace(" ", "\n")
SETTINGS = {"LAB_NAME": "True Measure", "MAIL_FROM": "lab@example.com", "SITE_URL": os.environ["URL"], "SMTP": "log"}
browser = urllib.request.build_opener(urllib.request.ProxyHandler({}), urllib.request.HTTPCookieProcessor())


def call(method, path, body=None):
    is_json = isinstance(body, dict)
    data = body and (json.dumps(body) if is_json else body).encode()
    headers = {"content-type": "application/json" if is_json else "text/csv"}
    with browser.open(urllib.request.Request(os.environ["URL"] + path, data, headers, method=method), timeout=30) as reply:
        return json.load(reply) if path.startswith("/api/") else reply.read()


def refusal_of(method, path, body=None):
    try:
        call(method, path, body)
    except urllib.error.HTTPError as refusal:
        return refusal.code


def login(name):
    return {"email": f"{name}@example.com", "password": "a long password"}


@contextlib.contextmanager
def server_on(data, **settings):
    if not os.path.exists(data):
        with tarfile.open(os.path.join(os.path.dirname(__file__), f"{data}.tar.xz")) as archive:
            archive.extractall(data)
    server = subprocess.Popen([os.environ["PROGRAM"]], env=os.environ | SETTINGS | settings | {"DATA": data}, stdout=subprocess.PIPE)
    try:
        assert server.stdout.readline(), "the server didn't start"
        yield
    finally:
        server.kill()
        server.wait()


# The last version without verdicts wrote this. It has one instrument, with certificate 1 for run G under the name "a".
with server_on("before-verdicts"):
    call("POST", "/login", login("manager"))
    old = call("GET", "/api/certificates/1")
    assert old["verdict"] is None and old["levels"] == [], old

    gauge = f"/api/instruments/{old['instrument_id']}"
    accuracy = {"tolerance": "0.1", "resolution": "0.01", "standard": "DW-2", "standard_uncertainty": "0.005"}
    call("PATCH", gauge, {"accuracy": accuracy})
    assert call("PUT", f"{gauge}/runs/a", RUN_G) == old
    assert call("PUT", f"{gauge}/runs/b", RUN_G)["number"] == 2
    assert [item["verdict"] for item in call("GET", "/api/certificates")["items"]] == ["pass", None]
    assert b"pass" not in call("GET", "/certificates/1").lower()
    assert hashlib.sha256(call("GET", "/certificates/1/document")).hexdigest() == DOCUMENT_SHA256

    buyer = call("POST", "/api/customers", {"name": "Bob Ltd", "email": "bob@example.com"})["id"]
    moved = call("POST", f"{gauge}/move", {"customer_id": buyer})
    assert call("GET", f"/api/customers/{buyer}/instruments")["items"] == [moved]
    assert call("PUT", f"{gauge}/runs/a", RUN_G) == old
    assert call("PUT", f"{gauge}/runs/c", RUN_G)["customer"] == "Bob Ltd"

# Both former@example.com and manager@example.com could sign in to this one.
with server_on("two-managers"):
    call("POST", "/login", login("former"))

for settings in [{"MANAGER_EMAIL": "manager@example.com"}, {}]:
    with server_on("two-managers", **settings):
        assert refusal_of("GET", "/api/customers") == 401
        assert refusal_of("POST", "/login", login("former")) == 403

# Its one customer is only invited. Each of its labels has U+0085, U+2028 or U+2029, and certificate 1 passed a
# run with decimal commas. The hashes are of what the version that wrote it served.
with server_on("two-managers"):
    call("POST", "/login", login("manager"))
    old, document = call("GET", "/api/certificates/1"), call("GET", "/certificates/1/document")
    assert hashlib.sha256(json.dumps(old).encode()).hexdigest() == "9daa6766ac6fcc18e66cd40883788d24565170f988a5dc1fb0ab86254bd9bac4"
    assert hashlib.sha256(document).hexdigest() == "fad20a9456455dd3d026460dc639c8d0deff246e0c8554ba90dd00d01f1b7e3a"
    assert "Pressure\u2028gauge" in call("GET", "/certificates/1").decode()

    gauge = f"/api/instruments/{old['instrument_id']}"
    commas = "reference,reading,note\n0,0,42\n2,2,43\n5,5,44\n7,7,45\n10,10,46\n"
    assert call("PUT", f"{gauge}/runs/job%E2%80%A81", commas) == old
    assert refusal_of("PUT", f"{gauge}/runs/job-2", commas) == 422
    run_h = "reference,reading 0,0.01 1,1.01 2,2.01 3,3.01 4,4.01 5,5.01 6,6.03 7,7.08 8,8.15 9,9.25 10,10.40 ".replace(" ", "\n")
    new = call("PUT", f"{gauge}/runs/job-2", run_h)
    assert (new["number"], new["verdict"], new["instrument"]) == (2, "fail", old["instrument"])

    [ann] = call("GET", "/api/customers")["items"]
    assert call("POST", "/api/customers", {"name": "Ann\u2028Ltd", "email": ann["email"]}) == ann
    call("PATCH", f"/api/customers/{ann['id']}", {"name": ann["name"], "email": "anne@example.com"})
    assert call("PATCH", gauge, {"interval_months": 6})["name"] == "Pressure\u2028gauge"
    call("PATCH", gauge, old["instrument"])
    assert refusal_of("PATCH", gauge, {"serial": "Pressure\u2028gauge"}) == 400
    buyer = call("POST", "/api/customers", {"name": "Bob Ltd", "email": "bob@example.com"})["id"]
    call("POST", f"{gauge}/move", {"customer_id": buyer})
    assert call("PATCH", gauge, {"name": "Pressure gauge"})["serial"] == "PG\u00857"
