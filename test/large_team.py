#!/usr/bin/env python3
"""Runs the built server with a large team, and compares its reports with counts made here."""
import random
import time
from concurrent.futures import ThreadPoolExecutor
from datetime import date, timedelta
from itertools import groupby

from built_server import invited, running_server, signed_in

PEOPLE, DUTIES, INVITATIONS = 50, 100, 500
LEVELS = [None] * 8 + ["unfamiliar"] * 12 + ["with_help"] * 4 + ["alone", "teach"]
WEEK = ["monday", "tuesday", "wednesday", "thursday", "friday", "saturday", "sunday"]


def answer_everything(number, client, duty_ids):
    """Returns a level and a tick for each duty."""
    dice = random.Random(number)
    answers = {duty_id: (dice.choice(LEVELS), dice.random() < 0.1) for duty_id in duty_ids}
    for duty_id, (level, wants_to_learn) in answers.items():
        if wants_to_learn:
            client.call("skills/ask_to_learn", duty_id=duty_id, wants_to_learn=True)
        if level:
            client.call("skills/rate", duty_id=duty_id, level=level)
    return answers


def check_finding(finding, present):
    duty = finding["cover"]["duty"]
    said = {name: answers[duty["id"]] for name, answers in present.items()}
    able = {name for name, (level, _) in said.items() if level in ("alone", "teach")}
    assert {rating["name"] for rating in finding["cover"]["covering"]} == able, finding

    suggestion = finding.get("suggestion")
    assert (suggestion is not None) == (len(able) < max(duty["details"]["needed"], 2)), finding
    if suggestion is None:
        return
    learners = {name for name, (_, wants_to_learn) in said.items() if wants_to_learn} - able
    teachers = {name for name, (level, _) in said.items() if level == "teach"}
    for part, candidates in (("learner", learners), ("teacher", teachers)):
        chosen = suggestion.get(part)
        assert chosen["name"] in candidates if chosen else not candidates, finding


def check_reports(lead, ids, team):
    """`team` has the answers of everyone who hasn't left. Some who have are marked away too."""
    for absent in (0, 1, 10, 35, PEOPLE):
        away = {str(n) for n in range(absent)}
        began = time.monotonic()
        report = lead.call("report/without", away=[ids[name] for name in away])
        print(f"With {absent} away, the report took {time.monotonic() - began:.3f} s.")
        assert {person["name"] for person in report["people"]} == team.keys() | {"Admin"}
        assert len(report["findings"]) == DUTIES
        for finding in report["findings"]:
            check_finding(finding, {name: team[name] for name in team.keys() - away})


def book_leave(number, client, person_id, days):
    """Makes ten bookings, and returns their days. None has today, which may end during the run."""
    ends = sorted(random.Random(number).sample(range(1, len(days)), 20))
    bookings = [days[first:last + 1] for first, last in zip(ends[::2], ends[1::2])]
    for booked in bookings:
        dates = {"first": str(booked[0]), "last": str(booked[-1])}
        client.call("leave/book", person_id=person_id, dates=dates)
    return {day for booked in bookings for day in booked}


def timed(lead, export, seconds=1, **arguments):
    """Takes the best of three, since other tests may be sharing the machine."""
    times = []
    for _ in range(3):
        reply = lead.call(export, **arguments)
        times.append(lead.waited)
    print(f"{export} took {min(times):.3f} s.")
    assert min(times) < seconds
    return reply


def timed_gaps(lead):
    return timed(lead, "outlook/from_today")["gaps"]


def days_from_today(lead):
    """Today, and each later day on which leave may end."""
    today = date.fromisoformat(lead.call("outlook/from_today")["period"]["first"])
    return [today + timedelta(n) for n in range(731)]


def set_week(lead, working_days):
    saved = lead.call("calendar/settings")
    change = {"was": saved, "now": saved | {"working_days": working_days}}
    lead.call("calendar/update", change=change)


def replace_all_leave(lead, clients, ids, days):
    """Leaves everyone with just ten bookings among those days. Returns each person's days off."""
    for diary in lead.call("leave/list"):
        for booking in diary["bookings"]:
            lead.call("leave/cancel", seen=booking)
    return {str(n): book_leave(n, clients[n], ids[str(n)], days) for n in range(PEOPLE)}


def send_everyone_away(lead, ids, days):
    dates = {"first": str(days[0]), "last": str(days[-1])}
    for n in range(PEOPLE):
        lead.call("leave/book", person_id=ids[str(n)], dates=dates)


def check_outlook(lead, clients, ids, team, spread):
    """Everyone's leave is spread over that many days."""
    set_week(lead, WEEK[:5])
    days = days_from_today(lead)[:spread]
    leave = replace_all_leave(lead, clients, ids, days)
    working_days = [day for day in days if day.weekday() < 5]
    expected = []
    for duty in (cover["duty"] for cover in lead.call("duties/list")):
        able = sorted(name for name in team if team[name][duty["id"]][0] in ("alone", "teach"))
        for missing, run in groupby(working_days, lambda day: [n for n in able if day in leave[n]]):
            dates = list(run)
            is_short = missing and len(able) - len(missing) < duty["details"]["needed"]
            if is_short and dates[0] <= days[181]:
                expected.append((duty["id"], str(dates[0]), str(dates[-1]), missing))
    found = [
        (gap["duty_id"], gap["dates"]["first"], gap["dates"]["last"], sorted(gap["missing"]))
        for gap in timed_gaps(lead)
    ]
    assert expected and sorted(found) == sorted(expected)


def check_busiest_outlook(lead, clients, duty_ids, ids):
    """Half the team can teach and half want to learn, and nearly every day begins a new gap."""
    def take_sides(number, client):
        for duty_id in duty_ids:
            client.call("skills/rate", duty_id=duty_id, level=("with_help", "teach")[number % 2])
            if number % 2 == 0:
                client.call("skills/ask_to_learn", duty_id=duty_id, wants_to_learn=True)

    with ThreadPoolExecutor(PEOPLE) as pool:
        list(pool.map(take_sides, range(PEOPLE), clients))
    for duty in (cover["duty"] for cover in lead.call("duties/list")):
        change = {"was": duty["details"], "now": duty["details"] | {"needed": 99}}
        lead.call("duties/update", id=duty["id"], change=change)
    set_week(lead, WEEK)
    days = days_from_today(lead)
    replace_all_leave(lead, clients, ids, days[:182])
    assert len(timed_gaps(lead)) > 150 * DUTIES

    # Then everyone stays away from the day after Outlook's last, for as long as can be booked.
    send_everyone_away(lead, ids, days[182:])
    assert len(timed(lead, "outlook/from_today", seconds=3)["gaps"]) > 150 * DUTIES


def check_longest_warning(lead, clients, ids):
    """Everyone can do every duty, and the lead tries the longest leave that could be booked."""
    def become_able(client):
        for duty in duties:
            client.call("skills/rate", duty_id=duty["id"], level="alone")

    duties = [cover["duty"] for cover in lead.call("duties/list")]
    with ThreadPoolExecutor(PEOPLE) as pool:
        list(pool.map(become_able, clients + [lead]))
    for n, duty in enumerate(duties):
        change = {"was": duty["details"], "now": duty["details"] | {"needed": n % 99 + 1}}
        duty["details"] = lead.call("duties/update", id=duty["id"], change=change)

    set_week(lead, WEEK)
    days = days_from_today(lead)
    leave = replace_all_leave(lead, clients, ids, days[:182])
    send_everyone_away(lead, ids, days[182:])

    # It starts tomorrow, since today may end during the run.
    left = [sum(day not in booked for booked in leave.values()) for day in days[1:182]]
    left += [0] * len(days[182:])
    expected = [(it["id"], sum(n < it["details"]["needed"] for n in left)) for it in duties]
    dates = {"first": str(days[1]), "last": str(days[-1])}
    question = {"person_id": ids["Admin"], "dates": dates, "in_place_of": None}
    found = timed(lead, "warning/short_duties", **question)
    assert [(it["id"], it["days"]) for it in found] == [it for it in expected if it[1] > 0]


def check_withdrawals(lead, sender, sender_id):
    """Has someone send many invitations, half of them as leads, and removes them in two steps."""
    lead.call("people/set_role", id=sender_id, role="admin")
    for n in range(INVITATIONS):
        role = ("member", "lead")[n % 2]
        sender.call("people/invite", name=f"New {n}", email=f"new{n}@example.com", role=role)
    for export, change, left in (
        ("set_role", {"role": "lead"}, INVITATIONS // 2),
        ("set_disabled", {"is_disabled": True}, 0),
    ):
        began = time.monotonic()
        lead.call(f"people/{export}", id=sender_id, **change)
        print(f"{export} withdrew {INVITATIONS // 2} in {time.monotonic() - began:.3f} s.")
        pending = [it["role"] for it in lead.call("people/list") if it["is_invited"]]
        assert pending == ["member"] * left


def check_large_team(lead):
    duty_ids = [
        lead.call("duties/add", details={"name": f"Duty {n}", "needed": n % 3 + 1})
        for n in range(DUTIES)
    ]
    clients = [invited(lead, number, str(number)) for number in range(PEOPLE)]
    with ThreadPoolExecutor(PEOPLE) as pool:
        answers = list(pool.map(answer_everything, range(PEOPLE), clients, [duty_ids] * PEOPLE))

    ids = {it["name"]: it["id"] for it in lead.call("people/list")}
    everyone = {str(n): answers[n] for n in range(PEOPLE)}
    check_reports(lead, ids, everyone)
    check_outlook(lead, clients, ids, everyone, spread=731)
    check_outlook(lead, clients, ids, everyone, spread=182)

    check_withdrawals(lead, clients[0], ids["0"])
    leavers = {str(n) for n in range(0, PEOPLE, 7)}
    for name in leavers:
        lead.call("people/set_disabled", id=ids[name], is_disabled=True)
    check_reports(lead, ids, {name: everyone[name] for name in everyone.keys() - leavers})

    for name in leavers:
        lead.call("people/set_disabled", id=ids[name], is_disabled=False)
        clients[int(name)] = signed_in(f"person{name}@example.com")
    check_busiest_outlook(lead, clients, duty_ids, ids)
    check_longest_warning(lead, clients, ids)


with running_server() as admin:
    check_large_team(admin)
