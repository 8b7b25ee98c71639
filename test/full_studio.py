#!/usr/bin/env python3
"""Fills the built server to its quotas, kills it, and then times every long list.

Each scene gets a new server on its own copy of that data, so none relies on another.
"""
import contextlib
import datetime
import http.client
import json
import os
import shutil
import subprocess
import time
from concurrent.futures import ThreadPoolExecutor

SHELVES, PER_SHELF, PER_MEMBER = 200, 200, 1000
PIECES = SHELVES * PER_SHELF
SHELF_NAMES = [f"s{number}" for number in range(SHELVES)]
PASSWORD, LONGEST_PASSWORD = "a long password", "ab" * 2048
# How many members leave their pieces wrapped. All of them would take too long for the gate.
FORGETFUL = int(os.environ.get("FORGETFUL", 2))
TODAY = datetime.date.today()
# Both of the calendars below close this day.
VISIT = str(TODAY + datetime.timedelta(days=23))


@contextlib.contextmanager
def server_on(data):
    """Runs the server on this folder, and kills it afterward."""
    settings = {**os.environ, "DATA": data, "MANAGER_NAME": "meg", "MANAGER_PASSWORD": PASSWORD}
    server = subprocess.Popen(
        [os.environ["PROGRAM"]], env=settings, stdout=subprocess.PIPE, stderr=open("log", "a")
    )
    try:
        assert server.stdout.readline(), "the server didn't start"
        yield server
    finally:
        server.kill()
        server.wait()


class Client:
    def __init__(self, token=None):
        self.headers = {"content-type": "application/json"}
        if token:
            self.headers["authorization"] = f"Bearer {token}"
        self.connection = http.client.HTTPConnection("127.0.0.1", os.environ["PORT"], timeout=60)

    def call(self, method, path, body=None, status=200):
        self.connection.request(method, path, body and json.dumps(body), self.headers)
        reply = self.connection.getresponse()
        text = reply.read()
        assert reply.status == status, (method, path, reply.status, text[:300])
        return json.loads(text) if text else None

    def timed(self, method, path, body=None, status=200):
        began = time.monotonic()
        reply = self.call(method, path, body, status)
        print(f"{method} {path}: {time.monotonic() - began:.3f} s")
        return reply

    def own_pieces(self):
        return self.call("GET", "/pieces?limit=1000")["items"]


def log_in(name, password):
    return Client().call("POST", "/login", {"name": name, "password": password})["token"]


def side_by_side(act, clients, *more):
    with ThreadPoolExecutor(len(clients)) as pool:
        list(pool.map(act, clients, *more))


def piece(number):
    return {
        "name": "n" * 200,
        "shelf": f"s{number // PER_SHELF}",
        "thickness_mm": 1 + number % 100,
        "hours_old": number % 50,
        "help": {"trimming": True, "wrapping": number % 2 == 0},
    }


def longest_closure():
    """Closed from today, for as many years as is allowed, with the latest listed first."""
    firsts = [TODAY + datetime.timedelta(days=366 * year) for year in range(100)]
    length = datetime.timedelta(days=365)
    return {"holidays": [{"first": str(day), "last": str(day + length)} for day in firsts[::-1]]}


def busiest_calendar():
    """Closed every other day, and with as many holidays as are allowed."""
    days = [str(TODAY + datetime.timedelta(days=2 + 7 * week)) for week in range(100)]
    return {
        "time_zone": "Europe/London",
        "closed_weekdays": ["monday", "wednesday", "friday"],
        "holidays": [{"first": day, "last": day} for day in days],
    }


def add_pieces(member, first):
    for number in range(first, first + PER_MEMBER):
        member.call("POST", "/pieces", piece(number), 201)


def plan_visits(member):
    for each in member.own_pieces():
        assert member.call("PUT", f"/pieces/{each['id']}/visit", {"day": VISIT})["kept_until"]


def leave_wrapped(member):
    for each in member.own_pieces():
        member.call("PATCH", f"/pieces/{each['id']}", {"wrapping": "tight"})
        member.call("POST", f"/pieces/{each['id']}/trimmed")


def confirm_dry(member):
    for each in member.own_pieces():
        member.call("POST", f"/pieces/{each['id']}/trimmed")
        member.call("POST", f"/pieces/{each['id']}/reports", {"finding": "fully_dry"})


def fill_studio(data):
    """Saves a full studio that never closes. Returns the manager's token, and then the members'."""
    with server_on(data):
        tokens = [log_in("meg", PASSWORD)]
        meg = Client(tokens[0])
        for name in SHELF_NAMES:
            meg.call("POST", "/shelves", {"name": name}, 201)

        firsts = range(0, PIECES, PER_MEMBER)
        for first in firsts:
            joined = Client().call("POST", "/join", {"name": f"m{first}", "password": PASSWORD})
            meg.call("PUT", f"/people/{joined['id']}/role", {"role": "member"})
            tokens.append(joined["token"])
        side_by_side(add_pieces, [Client(token) for token in tokens[1:]], firsts)
    return tokens


def copy_with_visits(data, copy, tokens):
    """Saves a copy of the studio in which every piece has a visit."""
    shutil.copytree(data, copy)
    with server_on(copy):
        side_by_side(plan_visits, [Client(token) for token in tokens[1:]])


def play(scene, data, tokens):
    """Runs a scene on a copy of this data. It's given the manager and the list of members."""
    print(f"{scene.__name__}:")
    shutil.copytree(data, "scene")
    with server_on("scene") as server:
        scene(Client(tokens[0]), [Client(token) for token in tokens[1:]])
        server.terminate()
        assert server.wait(30) == 0, "the server didn't stop cleanly"
    shutil.rmtree("scene")


def start_busy_round(meg):
    meg.timed("PATCH", "/calendar", busiest_calendar())
    meg.timed("POST", "/round", {"shelves": SHELF_NAMES})


def quotas_hold(meg, _members):
    meg.call("POST", "/shelves", {"name": "extra"}, 409)
    meg.call("POST", "/pieces", piece(0), 409)


def no_warnings(meg, _members):
    """With no closures there are no warnings, so the search for one looks at every piece."""
    assert not meg.timed("GET", "/warnings")["items"]


def long_lists(meg, members):
    start_busy_round(meg)
    assert meg.timed("GET", "/jobs?limit=1000")["total"] >= PIECES
    assert len(meg.timed("GET", "/round?limit=1000")["shelves"]) == SHELVES
    assert meg.timed("GET", "/warnings?limit=1000")["items"]
    assert len(members[0].timed("GET", "/pieces?limit=1000")["items"]) == PER_MEMBER


def reports_and_firing(meg, members):
    """A helper finds more pieces of each kind ready than are remembered."""
    start_busy_round(meg)
    own = members[0].own_pieces()
    for each in own:
        meg.call("POST", f"/pieces/{each['id']}/reports", {"finding": "just_right"})
    meg.timed("POST", f"/pieces/{own[0]['id']}/reports", {"finding": "too_wet"})
    confirm_dry(members[0])
    assert len(meg.timed("GET", "/firing-list?limit=1000")["items"]) == PER_MEMBER

    # Once the closures are gone, none of that leaves a warning.
    meg.call("PATCH", "/calendar", {"closed_weekdays": [], "holidays": []})
    assert not meg.call("GET", "/warnings")["items"]


def visits_on_a_closed_day(meg, members):
    meg.call("POST", "/round", {"shelves": SHELF_NAMES})
    for calendar in longest_closure(), busiest_calendar():
        meg.call("PATCH", "/calendar", calendar)
        assert meg.timed("GET", "/jobs?limit=1000")["total"] > PIECES
        meg.timed("GET", "/round?limit=1000")
        warned = meg.timed("GET", "/warnings?limit=1000")["items"]
        assert any({"reason": "may_not_keep"} in each["warnings"] for each in warned)

    owner = members[1]
    kept = f"/pieces/{owner.own_pieces()[0]['id']}"
    meg.timed("POST", f"{kept}/trimmed", status=403)
    owner.timed("PUT", f"{kept}/visit", {"day": VISIT}, 409)
    owner.timed("DELETE", f"{kept}/visit", status=204)


def left_wrapped(meg, members):
    """Some members trim all their pieces, and leave them wrapped tight."""
    start_busy_round(meg)
    side_by_side(leave_wrapped, members[1 : 1 + FORGETFUL])
    assert meg.timed("GET", "/jobs?limit=1000")["total"] > PIECES
    meg.timed("GET", "/round?limit=1000")
    meg.timed("GET", "/warnings?limit=1000")
    warned = members[1].timed("GET", "/warnings?limit=1000")["items"]
    assert [each["warnings"] for each in warned] == [[{"reason": "still_wrapped"}]] * PER_MEMBER

    on_shelf = [each for each in warned if each["shelf"] == "s5"]
    helped = sorted(each["id"] for each in on_shelf if each["help"]["wrapping"])
    unhelped = next(each["id"] for each in on_shelf if not each["help"]["wrapping"])
    assert len(helped) == PER_SHELF // 2
    jobs = meg.call("GET", "/jobs?shelf=s5&limit=1000")["items"]
    assert sorted(job["piece"] for job in jobs if job["task"] == "unwrap") == helped
    refused = meg.timed("POST", f"/pieces/{unhelped}/unwrapped", status=403)
    assert refused["error"] == "help_not_wanted"
    assert meg.timed("POST", f"/pieces/{helped[0]}/unwrapped")["wrapping"] == "open"
    meg.timed("DELETE", "/round", status=204)


def helper_is_removed(meg, members):
    """Someone who has as many pieces as are allowed holds every shelf, and is then removed."""
    helper = members[0]
    confirm_dry(helper)
    me = helper.call("GET", "/me")
    person = f"/people/{me['id']}"
    meg.call("PUT", f"{person}/role", {"role": "helper"})
    helper.call("POST", "/round", {"shelves": SHELF_NAMES})
    meg.timed("DELETE", "/shelves/s0/hold", status=204)

    meg.timed("PUT", f"{person}/password", {"password": LONGEST_PASSWORD}, 204)
    change = {"password": LONGEST_PASSWORD, "new_password": LONGEST_PASSWORD[::-1]}
    Client(log_in(me["name"], LONGEST_PASSWORD)).timed("PUT", "/me/password", change)

    meg.timed("PUT", f"{person}/role", {"role": "applicant"})
    assert not any(shelf["held_until"] for shelf in meg.call("GET", "/shelves")["items"])
    assert meg.call("GET", "/firing-list")["items"]
    meg.timed("DELETE", person, status=204)
    deadline = time.monotonic() + 60
    while meg.call("GET", "/firing-list")["items"]:
        assert time.monotonic() < deadline, "their pieces weren't deleted"
        time.sleep(0.1)


def member_leaves(_meg, members):
    """That takes her password, even if it's as long as is allowed."""
    change = {"password": PASSWORD, "new_password": LONGEST_PASSWORD}
    member = Client(members[0].call("PUT", "/me/password", change)["token"])
    member.timed("DELETE", "/me", {"password": LONGEST_PASSWORD[::-1]}, 403)
    member.timed("DELETE", "/me", {"password": LONGEST_PASSWORD}, 204)


def main():
    tokens = fill_studio("full")
    for scene in (
        quotas_hold,
        no_warnings,
        long_lists,
        reports_and_firing,
        helper_is_removed,
        member_leaves,
    ):
        play(scene, "full", tokens)

    copy_with_visits("full", "kept", tokens)
    for scene in visits_on_a_closed_day, left_wrapped:
        play(scene, "kept", tokens)


main()
