"""Runs the built server for a script in test/, and calls it as the page would."""
import contextlib
import http.client
import json
import os
import re
import socket
import subprocess
import time
import uuid

PORT = int(os.environ["PORT"])
LOG = "server.log"


def wait_for(find):
    """Returns the first true value that `find` gives."""
    for _ in range(600):
        if found := find():
            return found
        time.sleep(0.1)
    raise TimeoutError("waited for a minute")


def is_listening():
    with socket.socket() as probe:
        return probe.connect_ex(("127.0.0.1", PORT)) == 0


@contextlib.contextmanager
def running():
    """Its data is in the folder data, and its mail goes to its log."""
    settings = {**os.environ, "DATA": "data", "SMTP": "log"}
    with open(LOG, "w") as log:
        server = subprocess.Popen([os.environ["PROGRAM"]], env=settings, stdout=log, stderr=log)
    try:
        wait_for(lambda: is_listening() or server.poll() is not None)
        assert server.poll() is None, open(LOG).read()
        yield
    finally:
        server.terminate()
        server.wait()


class Person:
    def __init__(self):
        self.cookie = ""

    def send(self, method, path, body, headers):
        connection = http.client.HTTPConnection("127.0.0.1", PORT, timeout=60)
        with contextlib.closing(connection):
            connection.request(method, path, body, {"Cookie": self.cookie, **headers})
            response = connection.getresponse()
            text = response.read().decode()
        assert response.status == 200, (path, response.status, text)
        self.cookie = self.cookie or response.getheader("Set-Cookie", "").split(";")[0]
        return text

    def call(self, export, **arguments):
        headers = {"Content-Type": "application/json", "Idempotency-Key": str(uuid.uuid4())}
        return json.loads(self.send("POST", f"/_calls/{export}", json.dumps(arguments), headers))

    def load(self, address):
        """Returns the document that a browser is sent."""
        return self.send("GET", address, None, {"Accept": "text/html"})


def joined(name):
    person, email = Person(), f"{name.lower()}@example.com"
    details = {"name": name, "email": email, "password": "a-password"}
    person.call("account/join", **details, code=None)
    mail = re.compile(f'to "{email}".*\\n.* mail: +(\\S+)\\n')
    code = wait_for(lambda: mail.search(open(LOG).read()))[1]
    person.call("account/join", **details, code=code)
    return person


def signed_in(name):
    person = Person()
    person.call("account/sign_in", email=f"{name.lower()}@example.com", password="a-password")
    return person
