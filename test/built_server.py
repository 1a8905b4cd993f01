"""What the scripts share: starting the built server, and calling it as its users."""
import http.client
import json
import os
import re
import subprocess
import time
import uuid
from contextlib import contextmanager
from pathlib import Path

PASSWORD = "a-password"
LOG = Path("server.log")


class Client:
    cookie = ""
    waited = 0  # for the last reply, in seconds

    def call(self, export, **arguments):
        began = time.monotonic()
        connection = http.client.HTTPConnection("127.0.0.1", int(os.environ["PORT"]), timeout=60)
        connection.request("POST", f"/_calls/{export}", json.dumps(arguments), {
            "content-type": "application/json",
            "idempotency-key": str(uuid.uuid4()),
            "cookie": self.cookie,
        })
        reply = connection.getresponse()
        body = reply.read()
        self.waited = time.monotonic() - began
        connection.close()
        assert reply.status == 200, (export, reply.status, body)
        if cookies := reply.headers.get_all("set-cookie"):
            self.cookie = "; ".join(cookie.split(";")[0] for cookie in cookies)
        return json.loads(body)


def logged(pattern, count=1):
    """Waits until the log has `count` matches, and returns the last of them."""
    for _ in range(3000):
        found = re.findall(pattern, LOG.read_text())
        if len(found) >= count:
            return found[count - 1]
        time.sleep(0.02)
    raise TimeoutError(f"The log never had {pattern}:\n{LOG.read_text()[-2000:]}")


def signed_in(email):
    client = Client()
    client.call("account/sign_in", email=email, password=PASSWORD)
    return client


def invited(lead, number, name):
    """`number` is how many were invited before them."""
    email = f"person{number}@example.com"
    lead.call("people/invite", name=name, email=email, role="member")
    code = logged(r"/reset#(\w+)\W", number + 1)
    Client().call("reset/set_password", code=code, password=PASSWORD)
    return signed_in(email)


@contextmanager
def running_server():
    """Gives its first admin, signed in."""
    settings = {"ADMIN_EMAIL": "lead@example.com", "ADMIN_PASSWORD": PASSWORD, "SMTP": "log"}
    with LOG.open("a") as log:
        server = subprocess.Popen(
            [os.environ["PROGRAM"]], env=os.environ | settings, stdout=log, stderr=log
        )
    try:
        logged(r"ready \d+")
        yield signed_in("lead@example.com")
    finally:
        server.terminate()
        server.wait()
