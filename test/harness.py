"""What the scripts share: the lab's settings, starting the built server, and a client for it."""
import contextlib
import http.client
import json
import os
import subprocess

PASSWORD = "a long password"
SETTINGS = {
    "LAB_NAME": "True Measure",
    "MAIL_FROM": "lab@example.com",
    "SITE_URL": os.environ["URL"],
    "SMTP": "log",
    "MANAGER_EMAIL": "manager@example.com",
    "MANAGER_PASSWORD": PASSWORD,
    "DATA": "data",
}


def environment(changes):
    """A setting that's changed to None is unset."""
    return {name: value for name, value in (os.environ | SETTINGS | changes).items() if value is not None}


@contextlib.contextmanager
def running_server(**changes):
    """Starts the server with these changes to its settings, and kills it when the block ends."""
    server = subprocess.Popen([os.environ["PROGRAM"]], env=environment(changes), stdout=subprocess.PIPE)
    try:
        assert server.stdout.readline(), "the server didn't start"
        yield server
    finally:
        server.kill()
        server.wait()


def refusal_to_start(**changes):
    """Checks that the server fails before it creates its data, and returns what it said."""
    settings = environment(changes)
    ended = subprocess.run([os.environ["PROGRAM"]], env=settings, capture_output=True, text=True, timeout=30)
    said = ended.stdout + ended.stderr
    assert ended.returncode != 0 and said, (changes, said)
    assert not os.path.exists(settings["DATA"]), "the data was opened first"
    return said


class Client:
    """Keeps its session's cookie, even when the server restarts."""

    def __init__(self):
        self.session = {}

    def call(self, method, path, body=None, status=200, may_retry=False):
        """Checks the reply's status, and returns its JSON or a page's text. `may_retry` is for a 503."""
        connection = http.client.HTTPConnection("127.0.0.1", int(os.environ["PORT"]), timeout=100)
        is_json = isinstance(body, dict)
        headers = self.session | {"content-type": "application/json" if is_json else "text/csv"}
        connection.request(method, path, json.dumps(body) if is_json else body, headers)
        reply = connection.getresponse()
        text = reply.read().decode()
        connection.close()
        if reply.status == 503 and may_retry:
            return self.call(method, path, body, status)
        assert reply.status == status, (method, path, reply.status, text)
        if path == "/login" and status == 303:
            self.session = {"cookie": reply.getheader("set-cookie").split(";")[0]}
        return json.loads(text) if path.startswith("/api/") else text

    def log_in(self, name, status=303):
        self.call("POST", "/login", {"email": f"{name}@example.com", "password": PASSWORD}, status)

    def add_customer(self, name):
        """Adds "Ann" as Ann Ltd, at ann@example.com, and returns her id."""
        details = {"name": f"{name} Ltd", "email": f"{name.lower()}@example.com"}
        return self.call("POST", "/api/customers", details, 201)["id"]


def signed_in(name):
    client = Client()
    client.log_in(name)
    return client


def file_of(rows, header="reference,reading"):
    return f"{header}\n" + "".join(",".join(map(str, row)) + "\n" for row in rows)
