#!/usr/bin/env python3
"""Starts the built server on data folders that earlier versions wrote. Each hash is of what the
version that wrote the folder served."""
import hashlib
import json
import os
import tarfile

from harness import Client, file_of, running_server, signed_in


def rows_in(text):
    return [row.split(",") for row in text.split()]


RUN_G = file_of(rows_in("0,0.02 0,0.01 2.5,2.53 2.5,2.52 5,5.03 5,5.04 7.5,7.55 7.5,7.54 10,10.05 10,10.06")).rstrip()
RUN_H = file_of(rows_in("0,0.01 1,1.01 2,2.01 3,3.01 4,4.01 5,5.01 6,6.03 7,7.08 8,8.15 9,9.25 10,10.40"))
DECIMAL_COMMAS = file_of(rows_in("0,0,42 2,2,43 5,5,44 7,7,45 10,10,46"), "reference,reading,note")


def server_on(data, manager=None):
    """Unpacks the folder the first time that it's used. `manager` is the MANAGER_EMAIL, if any."""
    if not os.path.exists(data):
        with tarfile.open(os.path.join(os.path.dirname(__file__), f"{data}.tar.xz")) as archive:
            archive.extractall(data)
    return running_server(DATA=data, MANAGER_EMAIL=manager, MANAGER_PASSWORD=None)


def sha256(text):
    return hashlib.sha256(text.encode()).hexdigest()


def keep_certificate_without_verdict(lab):
    """The last version without verdicts issued certificate 1, for run G under the name "a"."""
    old = lab.call("GET", "/api/certificates/1")
    assert old["verdict"] is None and old["levels"] == [], old
    assert "not assessed" in lab.call("GET", "/")

    gauge = f"/api/instruments/{old['instrument_id']}"
    accuracy = {"tolerance": "0.1", "resolution": "0.01", "standard": "DW-2", "standard_uncertainty": "0.005"}
    lab.call("PATCH", gauge, {"accuracy": accuracy})
    assert lab.call("PUT", f"{gauge}/runs/a", RUN_G) == old
    assert lab.call("PUT", f"{gauge}/runs/b", RUN_G, 201)["number"] == 2
    assert [item["verdict"] for item in lab.call("GET", "/api/certificates")["items"]] == ["pass", None]
    assert "pass" not in lab.call("GET", "/certificates/1").lower()
    document = lab.call("GET", "/certificates/1/document")
    assert sha256(document) == "4c822cb2ea804995177ad638dc9b40239ea35b1baebd45213daf707c2b8d6feb"

    buyer = lab.add_customer("Bob")
    moved = lab.call("POST", f"{gauge}/move", {"customer_id": buyer})
    assert lab.call("GET", f"/api/customers/{buyer}/instruments")["items"] == [moved]
    assert lab.call("PUT", f"{gauge}/runs/a", RUN_G) == old
    assert lab.call("PUT", f"{gauge}/runs/c", RUN_G, 201)["customer"] == "Bob Ltd"


def shut_out_former_manager(data):
    """Both former@example.com and manager@example.com are managers in this folder. Naming the second
    ends the session that the first has, and it stays ended when nobody is named."""
    with server_on(data):
        former = signed_in("former")
        former.call("GET", "/api/customers")

    for manager in ["manager@example.com", None]:
        with server_on(data, manager):
            former.call("GET", "/api/customers", status=401)
            Client().log_in("former", status=403)


def keep_certificate_for_decimal_commas(lab):
    """Certificate 1 passed a run with decimal commas, whose name and labels have line breaks."""
    old, document = lab.call("GET", "/api/certificates/1"), lab.call("GET", "/certificates/1/document")
    assert sha256(json.dumps(old)) == "9daa6766ac6fcc18e66cd40883788d24565170f988a5dc1fb0ab86254bd9bac4"
    assert sha256(document) == "fad20a9456455dd3d026460dc639c8d0deff246e0c8554ba90dd00d01f1b7e3a"
    for page in ["/", "/certificates/1"]:
        assert "Pressure\u2028gauge" in lab.call("GET", page)

    gauge = f"/api/instruments/{old['instrument_id']}"
    assert lab.call("PUT", f"{gauge}/runs/job%E2%80%A81", DECIMAL_COMMAS) == old
    lab.call("PUT", f"{gauge}/runs/job-2", DECIMAL_COMMAS, 422)
    new = lab.call("PUT", f"{gauge}/runs/job-2", RUN_H, 201)
    assert (new["number"], new["verdict"], new["instrument"]) == (2, "fail", old["instrument"])


def keep_labels_with_line_breaks(lab):
    """The one customer is only invited. Her name and each of her gauge's labels has U+0085, U+2028
    or U+2029."""
    [ann] = lab.call("GET", "/api/customers")["items"]
    assert lab.call("POST", "/api/customers", {"name": "Ann\u2028Ltd", "email": ann["email"]}, 201) == ann
    lab.call("PATCH", f"/api/customers/{ann['id']}", {"name": ann["name"], "email": "anne@example.com"})

    old = lab.call("GET", "/api/certificates/1")
    gauge = f"/api/instruments/{old['instrument_id']}"
    assert lab.call("PATCH", gauge, {"interval_months": 6})["name"] == "Pressure\u2028gauge"
    lab.call("PATCH", gauge, old["instrument"])
    lab.call("PATCH", gauge, {"serial": "Pressure\u2028gauge"}, 400)
    lab.call("POST", f"{gauge}/move", {"customer_id": lab.add_customer("Bob")})
    assert lab.call("PATCH", gauge, {"name": "Pressure gauge"})["serial"] == "PG\u00857"


with server_on("before-verdicts"):
    keep_certificate_without_verdict(signed_in("manager"))

shut_out_former_manager("two-managers")

with server_on("two-managers"):
    keep_certificate_for_decimal_commas(signed_in("manager"))
    keep_labels_with_line_breaks(signed_in("manager"))  # This comes last, since it changes the gauge.
