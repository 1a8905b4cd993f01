#!/usr/bin/env python3
"""Prints a large team's screens on A4, and checks that nothing is lost at the edge of a page."""
import os
import sys
from datetime import date, timedelta
from itertools import chain, product
from pathlib import Path

from built_server import invited, running_server
from paper import CHROMIUM, narrow_tab

# With the admin, there are 40.
NAMES = """
    Abigail Alexander Amelia Bartholomew Beatrice Benjamin Caroline Charlotte Christopher Daniel
    Dominic Eleanor Elizabeth Fatima Frederick Gabriella Hannah Ibrahim Isabella Jonathan Katherine
    Leonardo Margaret Maximilian Mohammed Nathaniel Olivia Penelope Quentin Rosalind Sebastian
    Theodore Ursula Valentina Wilhelmina Xavier Yasmin Zachary Zelda
""".split()
DUTIES = [f"Duty {n}" for n in range(100)]  # A screen doesn't draw this many rows at once.


def make_team(lead):
    """Each person alone can do one duty, and their leave makes a gap in it. Half ask to learn."""
    duty_ids = [lead.call("duties/add", details={"name": name, "needed": 1}) for name in DUTIES]
    for n, name in enumerate(NAMES):
        client = invited(lead, n, name)
        if n % 2:
            client.call("skills/ask_to_learn", duty_id=duty_ids[0], wants_to_learn=True)
        client.call("skills/rate", duty_id=duty_ids[n], level="alone")
        first = date.today() + timedelta(20 + n * 4)
        dates = {"first": str(first), "last": str(first + timedelta(6))}
        client.call("leave/book", person_id=client.call("leave/list")[0]["person_id"], dates=dates)


def those_of(wanted, pieces):
    return [it for it in pieces if it in wanted]


def check_outlook(tab):
    """Every person and gap is printed, and every page of the timeline has all of its weeks."""
    tab.visit("/outlook", ".scroll-hint")
    mondays = tab.texts(".monday")
    whole_months = tab.texts(".month")[1:-1]
    assert len(mondays) == 26 and tab.texts(".lane .name") == NAMES
    for scrolled, is_landscape in product((0, 2000), (False, True)):
        tab.evaluate(f"document.querySelector('.timeline').scrollTo({scrolled}, {scrolled})")
        pages = tab.printed(is_landscape)
        assert those_of(NAMES, chain(*pages)) == NAMES, pages
        assert those_of(DUTIES, chain(*pages)) == DUTIES[:len(NAMES)], pages
        for page in (it for it in pages if those_of(NAMES, it)):
            assert those_of(mondays, page) == mondays, page
            assert those_of(whole_months, page) == whole_months, page


def check_grid(tab):
    """Each duty meets each person on a page that has both of their names, unbroken."""
    tab.visit("/grid", ".answer")
    team = NAMES + ["Admin"]
    for scrolled, is_landscape in product((0, 2000), (False, True)):
        tab.evaluate(f"document.querySelector('.skills-grid').scrollTo({scrolled}, {scrolled})")
        pages = tab.printed(is_landscape)
        pages[0] = pages[0][pages[0].index("Skills grid"):]  # Above it is who is signed in.
        met = [it for page in pages for it in product(those_of(DUTIES, page), those_of(team, page))]
        missing = set(product(DUTIES, team)) - set(met)
        assert not missing, sorted({name for _, name in missing})

        # No row is cut in two.
        for page in pages:
            assert len(those_of(DUTIES, page)) == len(those_of(["Rests on one", "Uncovered"], page)), page

        # Each answer that isn't rated is a dash.
        dashes = those_of(["–"], chain(*pages))
        assert len(dashes) == len(DUTIES) * len(team) - len(NAMES), len(dashes)


if not CHROMIUM:
    Path(os.environ["SKIP_FILE"]).write_text("Chromium isn't on the PATH.")
    sys.exit()

with running_server() as admin, narrow_tab(admin) as admin_tab:
    make_team(admin)
    check_outlook(admin_tab)
    check_grid(admin_tab)
