#!/usr/bin/env python3
"""Tries SMTP_LOGIN on the built server: malformed ones, and a relay that has TLS and needs a login."""
import base64
import os
import socket
import ssl
import subprocess

from harness import refusal_to_start, running_server, signed_in

CERT, KEY = os.path.abspath("cert.pem"), os.path.abspath("key.pem")


def make_tls_certificate():
    subprocess.run(
        ["openssl", "req", "-x509", "-newkey", "rsa:2048", "-nodes", "-days", "1", "-subj", "/CN=localhost"]
        + ["-addext", "subjectAltName=DNS:localhost", "-addext", "basicConstraints=CA:FALSE", "-out", CERT, "-keyout", KEY],
        check=True,
        capture_output=True,
    )


def receive_mail(listener):
    """Plays the relay for one mail, and returns the login and the recipient that it came with."""
    connection, _ = listener.accept()
    connection.settimeout(30)
    lines, login, recipient = connection.makefile("rb"), None, None
    connection.sendall(b"220 relay\r\n")
    for offer in (b"STARTTLS", b"AUTH PLAIN"):
        assert lines.readline().startswith(b"EHLO")
        connection.sendall(b"250-relay\r\n250 " + offer + b"\r\n")
        command = lines.readline()
        assert command.startswith(offer), command
        if offer == b"STARTTLS":
            connection.sendall(b"220 go on\r\n")
            tls = ssl.SSLContext(ssl.PROTOCOL_TLS_SERVER)
            tls.load_cert_chain(CERT, KEY)
            connection = tls.wrap_socket(connection, server_side=True)
            lines = connection.makefile("rb")
    login = base64.b64decode(command.split()[2]).decode().split("\0")[1:]
    for reply in (b"235 welcome", b"250 sender", b"250 recipient"):
        connection.sendall(reply + b"\r\n")
        if (command := lines.readline()).startswith(b"RCPT"):
            recipient = command.decode().strip()
    connection.sendall(b"354 go on\r\n")
    while lines.readline() not in (b".\r\n", b""):
        pass
    connection.sendall(b"250 taken\r\n")
    connection.close()
    return login, recipient


def refuse_malformed_logins():
    malformed = ["secret", "lab:secret", ":secret@localhost", "secret@localhost", "lab:secret@"]
    for_other_hosts = ["lab:secret@elsewhere.example.com", "lab:p@secret"]
    for relay, logins in [("localhost:587", malformed + for_other_hosts), ("log", malformed)]:
        for login in logins:
            said = refusal_to_start(SMTP=relay, SMTP_LOGIN=login, SSL_CERT_FILE=CERT)
            assert "secret" not in said, (login, said)


def send_with_login():
    with socket.create_server(("127.0.0.1", 0)) as listener:
        listener.settimeout(30)
        relay = f"localhost:{listener.getsockname()[1]}"
        with running_server(SMTP=relay, SMTP_LOGIN="lab@example.com:s:cr@t@localhost", SSL_CERT_FILE=CERT):
            signed_in("manager").add_customer("Ann")
            assert receive_mail(listener) == (["lab@example.com", "s:cr@t"], "RCPT TO:<ann@example.com>")


make_tls_certificate()
refuse_malformed_logins()
send_with_login()
