#!/usr/bin/env python3
"""Tries SMTP_LOGIN on the built server: malformed ones, and a relay that has TLS and needs a login."""
import base64
import json
import os
import socket
import ssl
import subprocess
import tempfile
import urllib.request

folder = tempfile.TemporaryDirectory()
data, cert, key = (os.path.join(folder.name, name) for name in ("data", "cert.pem", "key.pem"))
SETTINGS = os.environ | {
    "LAB_NAME": "True Measure",
    "MAIL_FROM": "lab@example.com",
    "SITE_URL": os.environ["URL"],
    "MANAGER_EMAIL": "manager@example.com",
    "MANAGER_PASSWORD": "a long password",
    "DATA": data,
    "SSL_CERT_FILE": cert,
}


def refuse_to_start(relay, login):
    settings = SETTINGS | {"SMTP": relay, "SMTP_LOGIN": login}
    ended = subprocess.run([os.environ["PROGRAM"]], env=settings, capture_output=True, text=True, timeout=30)
    said = ended.stdout + ended.stderr
    assert ended.returncode != 0 and said and "secret" not in said, (login, said)
    assert not os.path.exists(data), "the data was opened first"


def receive_mail(listener):
    """Plays the relay for one mail, and returns the login and the recipient that it came with."""
    connection, _ = listener.accept()
    connection.settimeout(30)
    lines, login, recipient = connection.makefile("rb"), None, None
    connection.sendall(b"220 relay\r\n")
    for offer in (b"STARTTLS", b"AUTH PLAIN"):
        assert lines.readline().startswith(b"EHLO")
        connection.sendall(b"250-relay\r\n250 " + offer + b"\r\n")
        command = lines.readline()
        assert command.startswith(offer), command
        if offer == b"STARTTLS":
            connection.sendall(b"220 go on\r\n")
            tls = ssl.SSLContext(ssl.PROTOCOL_TLS_SERVER)
            tls.load_cert_chain(cert, key)
            connection = tls.wrap_socket(connection, server_side=True)
            lines = connection.makefile("rb")
    login = base64.b64decode(command.split()[2]).decode().split("\0")[1:]
    for reply in (b"235 welcome", b"250 sender", b"250 recipient"):
        connection.sendall(reply + b"\r\n")
        if (command := lines.readline()).startswith(b"RCPT"):
            recipient = command.decode().strip()
    connection.sendall(b"354 go on\r\n")
    while lines.readline() not in (b".\r\n", b""):
        pass
    connection.sendall(b"250 taken\r\n")
    connection.close()
    return login, recipient


def invite(address):
    browser = urllib.request.build_opener(urllib.request.HTTPCookieProcessor(), urllib.request.ProxyHandler({}))
    for path, body in [
        ("/login", {"email": "manager@example.com", "password": "a long password"}),
        ("/api/customers", {"name": "Ann Ltd", "email": address}),
    ]:
        headers = {"content-type": "application/json"}
        browser.open(urllib.request.Request(os.environ["URL"].rstrip("/") + path, json.dumps(body).encode(), headers))


subprocess.run(
    ["openssl", "req", "-x509", "-newkey", "rsa:2048", "-nodes", "-days", "1", "-subj", "/CN=localhost"]
    + ["-addext", "subjectAltName=DNS:localhost", "-addext", "basicConstraints=CA:FALSE", "-out", cert, "-keyout", key],
    check=True,
    capture_output=True,
)

for login in ["secret", "lab:secret", ":secret@localhost", "secret@localhost", "lab:secret@"]:
    for relay in ["localhost:587", "log"]:
        refuse_to_start(relay, login)
for login in ["lab:secret@elsewhere.example.com", "lab:p@secret"]:
    refuse_to_start("localhost:587", login)

with socket.create_server(("127.0.0.1", 0)) as listener:
    listener.settimeout(30)
    relay = {"SMTP": f"localhost:{listener.getsockname()[1]}", "SMTP_LOGIN": "lab@example.com:s:cr@t@localhost"}
    server = subprocess.Popen([os.environ["PROGRAM"]], env=SETTINGS | relay, stdout=subprocess.PIPE)
    try:
        assert server.stdout.readline(), "the server didn't start"
        invite("ann@example.com")
        assert receive_mail(listener) == (["lab@example.com", "s:cr@t"], "RCPT TO:<ann@example.com>")
    finally:
        server.kill()
