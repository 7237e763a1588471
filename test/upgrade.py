#!/usr/bin/env python3
"""Starts the built server on before-verdicts.tar.xz, a data folder that the last version without
verdicts wrote. It has one instrument, with certificate 1 for run G under the name "a"."""
import hashlib
import json
import os
import subprocess
import tarfile
import urllib.request

DOCUMENT_SHA256 = "4c822cb2ea804995177ad638dc9b40239ea35b1baebd45213daf707c2b8d6feb"  # as that version served it
PAIRS = "0,0.02 0,0.01 2.5,2.53 2.5,2.52 5,5.03 5,5.04 7.5,7.55 7.5,7.54 10,10.05 10,10.06"
RUN_G = "reference,reading\n" + PAIRS.replace(" ", "\n")
SETTINGS = {"LAB_NAME": "True Measure", "MAIL_FROM": "lab@example.com", "SITE_URL": os.environ["URL"], "SMTP": "log", "DATA": "old"}
browser = urllib.request.build_opener(urllib.request.ProxyHandler({}), urllib.request.HTTPCookieProcessor())


def call(method, path, body=None):
    is_json = isinstance(body, dict)
    data = body and (json.dumps(body) if is_json else body).encode()
    headers = {"content-type": "application/json" if is_json else "text/csv"}
    with browser.open(urllib.request.Request(os.environ["URL"] + path, data, headers, method=method), timeout=30) as reply:
        return json.load(reply) if path.startswith("/api/") else reply.read()


with tarfile.open(os.path.join(os.path.dirname(__file__), "before-verdicts.tar.xz")) as archive:
    archive.extractall("old")
server = subprocess.Popen([os.environ["PROGRAM"]], env=os.environ | SETTINGS, stdout=subprocess.PIPE)
try:
    assert server.stdout.readline(), "the server didn't start"
    call("POST", "/login", {"email": "manager@example.com", "password": "a long password"})
    old = call("GET", "/api/certificates/1")
    assert old["verdict"] is None and old["levels"] == [], old

    gauge = f"/api/instruments/{old['instrument_id']}"
    accuracy = {"tolerance": "0.1", "resolution": "0.01", "standard": "DW-2", "standard_uncertainty": "0.005"}
    call("PATCH", gauge, {"accuracy": accuracy})
    assert call("PUT", f"{gauge}/runs/a", RUN_G) == old
    assert call("PUT", f"{gauge}/runs/b", RUN_G)["number"] == 2
    assert [item["verdict"] for item in call("GET", "/api/certificates")["items"]] == ["pass", None]
    assert b"pass" not in call("GET", "/certificates/1").lower()
    assert hashlib.sha256(call("GET", "/certificates/1/document")).hexdigest() == DOCUMENT_SHA256

    buyer = call("POST", "/api/customers", {"name": "Bob Ltd", "email": "bob@example.com"})["id"]
    moved = call("POST", f"{gauge}/move", {"customer_id": buyer})
    assert call("GET", f"/api/customers/{buyer}/instruments")["items"] == [moved]
    assert call("PUT", f"{gauge}/runs/a", RUN_G) == old
    assert call("PUT", f"{gauge}/runs/c", RUN_G)["customer"] == "Bob Ltd"
finally:
    server.kill()
