#!/usr/bin/env python3
"""Runs the built server with a large team, and compares its report with a count made here."""
import http.client
import json
import os
import random
import re
import subprocess
import time
import uuid
from concurrent.futures import ThreadPoolExecutor
from pathlib import Path

PEOPLE, DUTIES, INVITATIONS = 50, 100, 500
PASSWORD = "a-password"
LEVELS = [None] * 8 + ["unfamiliar"] * 12 + ["with_help"] * 4 + ["alone", "teach"]
LOG = Path("server.log")


class Client:
    cookie = ""

    def call(self, export, **arguments):
        connection = http.client.HTTPConnection("127.0.0.1", int(os.environ["PORT"]), timeout=60)
        connection.request("POST", f"/_calls/{export}", json.dumps(arguments), {
            "content-type": "application/json",
            "idempotency-key": str(uuid.uuid4()),
            "cookie": self.cookie,
        })
        reply = connection.getresponse()
        body = reply.read()
        connection.close()
        assert reply.status == 200, (export, reply.status, body)
        if cookies := reply.headers.get_all("set-cookie"):
            self.cookie = "; ".join(cookie.split(";")[0] for cookie in cookies)
        return json.loads(body)


def logged(pattern, count=1):
    """Waits until the log has `count` matches, and returns the last of them."""
    for _ in range(3000):
        found = re.findall(pattern, LOG.read_text())
        if len(found) >= count:
            return found[count - 1]
        time.sleep(0.02)
    raise TimeoutError(f"The log never had {pattern}:\n{LOG.read_text()[-2000:]}")


def signed_in(email):
    client = Client()
    client.call("account/sign_in", email=email, password=PASSWORD)
    return client


def invited(lead, number):
    email = f"person{number}@example.com"
    lead.call("people/invite", name=str(number), email=email, role="member")
    code = logged(r"/reset#(\w+)\W", number + 1)
    Client().call("reset/set_password", code=code, password=PASSWORD)
    return signed_in(email)


def answer_everything(number, client, duty_ids):
    """Returns a level and a tick for each duty."""
    dice = random.Random(number)
    answers = {duty_id: (dice.choice(LEVELS), dice.random() < 0.1) for duty_id in duty_ids}
    for duty_id, (level, wants_to_learn) in answers.items():
        if wants_to_learn:
            client.call("skills/ask_to_learn", duty_id=duty_id, wants_to_learn=True)
        if level:
            client.call("skills/rate", duty_id=duty_id, level=level)
    return answers


def check_finding(finding, present):
    duty = finding["cover"]["duty"]
    said = {name: answers[duty["id"]] for name, answers in present.items()}
    able = {name for name, (level, _) in said.items() if level in ("alone", "teach")}
    assert {rating["name"] for rating in finding["cover"]["covering"]} == able, finding

    suggestion = finding.get("suggestion")
    assert (suggestion is not None) == (len(able) < max(duty["details"]["needed"], 2)), finding
    if suggestion is None:
        return
    learners = {name for name, (_, wants_to_learn) in said.items() if wants_to_learn} - able
    teachers = {name for name, (level, _) in said.items() if level == "teach"}
    for part, candidates in (("learner", learners), ("teacher", teachers)):
        chosen = suggestion.get(part)
        assert chosen["name"] in candidates if chosen else not candidates, finding


def check_reports(lead, ids, team):
    """`team` has the answers of everyone who hasn't left. Some who have are marked away too."""
    for absent in (0, 1, 10, 35, PEOPLE):
        away = {str(n) for n in range(absent)}
        began = time.monotonic()
        report = lead.call("report/without", away=[ids[name] for name in away])
        print(f"With {absent} away, the report took {time.monotonic() - began:.3f} s.")
        assert {person["name"] for person in report["people"]} == team.keys() | {"Admin"}
        assert len(report["findings"]) == DUTIES
        for finding in report["findings"]:
            check_finding(finding, {name: team[name] for name in team.keys() - away})


def check_withdrawals(lead, sender, sender_id):
    """Has someone send many invitations, half of them as leads, and removes them in two steps."""
    lead.call("people/set_role", id=sender_id, role="admin")
    for n in range(INVITATIONS):
        role = ("member", "lead")[n % 2]
        sender.call("people/invite", name=f"New {n}", email=f"new{n}@example.com", role=role)
    for export, change, left in (
        ("set_role", {"role": "lead"}, INVITATIONS // 2),
        ("set_disabled", {"is_disabled": True}, 0),
    ):
        began = time.monotonic()
        lead.call(f"people/{export}", id=sender_id, **change)
        print(f"{export} withdrew {INVITATIONS // 2} in {time.monotonic() - began:.3f} s.")
        pending = [it["role"] for it in lead.call("people/list") if it["is_invited"]]
        assert pending == ["member"] * left


def check_large_team():
    lead = signed_in("lead@example.com")
    duty_ids = [
        lead.call("duties/add", details={"name": f"Duty {n}", "needed": n % 3 + 1})
        for n in range(DUTIES)
    ]
    clients = [invited(lead, number) for number in range(PEOPLE)]
    with ThreadPoolExecutor(PEOPLE) as pool:
        answers = list(pool.map(answer_everything, range(PEOPLE), clients, [duty_ids] * PEOPLE))

    ids = {it["name"]: it["id"] for it in lead.call("people/list")}
    everyone = {str(n): answers[n] for n in range(PEOPLE)}
    check_reports(lead, ids, everyone)

    check_withdrawals(lead, clients[0], ids["0"])
    leavers = {str(n) for n in range(0, PEOPLE, 7)}
    for name in leavers:
        lead.call("people/set_disabled", id=ids[name], is_disabled=True)
    check_reports(lead, ids, {name: everyone[name] for name in everyone.keys() - leavers})


settings = {"ADMIN_EMAIL": "lead@example.com", "ADMIN_PASSWORD": PASSWORD, "SMTP": "log"}
with LOG.open("a") as log:
    server = subprocess.Popen(
        [os.environ["PROGRAM"]], env=os.environ | settings, stdout=log, stderr=log
    )
try:
    logged(r"ready \d+")
    check_large_team()
finally:
    server.terminate()
    server.wait()
