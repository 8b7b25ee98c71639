#!/usr/bin/env python3
"""Fills the built server to its quotas, kills it, and then times every long list."""
import datetime
import http.client
import json
import os
import subprocess
import time
from concurrent.futures import ThreadPoolExecutor

SHELVES, PER_SHELF, PER_MEMBER = 200, 200, 1000
PASSWORD = "a long password"
# How many members leave their pieces wrapped. All of them would take too long for the gate.
FORGETFUL = int(os.environ.get("FORGETFUL", 2))
TODAY = datetime.date.today()


def start():
    settings = {**os.environ, "MANAGER_NAME": "meg", "MANAGER_PASSWORD": PASSWORD}
    server = subprocess.Popen(
        [os.environ["PROGRAM"]], env=settings, stdout=subprocess.PIPE, stderr=open("log", "a")
    )
    assert server.stdout.readline(), "the server didn't start"
    return server


class Client:
    def __init__(self, token=None):
        self.headers = {"content-type": "application/json"}
        if token:
            self.headers["authorization"] = f"Bearer {token}"
        self.connection = http.client.HTTPConnection("127.0.0.1", os.environ["PORT"], timeout=60)

    def call(self, method, path, body=None, status=200):
        self.connection.request(method, path, body and json.dumps(body), self.headers)
        reply = self.connection.getresponse()
        text = reply.read()
        assert reply.status == status, (method, path, reply.status, text[:300])
        return json.loads(text) if text else None

    def timed(self, method, path, body=None, status=200):
        began = time.monotonic()
        reply = self.call(method, path, body, status)
        print(f"{method} {path}: {time.monotonic() - began:.3f} s")
        return reply


def piece(number):
    return {
        "name": "n" * 200,
        "shelf": f"s{number // PER_SHELF}",
        "thickness_mm": 1 + number % 100,
        "hours_old": number % 50,
        "help": {"trimming": True, "wrapping": number % 2 == 0},
    }


def fill(first, token):
    member = Client(token)
    for number in range(first, first + PER_MEMBER):
        member.call("POST", "/pieces", piece(number), 201)


def plan_visits(day, token):
    member = Client(token)
    for each in member.call("GET", "/pieces?limit=1000")["items"]:
        assert member.call("PUT", f"/pieces/{each['id']}/visit", {"day": day})["kept_until"]


def leave_wrapped(token):
    member = Client(token)
    for each in member.call("GET", "/pieces?limit=1000")["items"]:
        member.call("PATCH", f"/pieces/{each['id']}", {"wrapping": "tight"})
        member.call("POST", f"/pieces/{each['id']}/trimmed")


def longest_closure():
    """Closed from today, for as many years as is allowed, with the latest listed first."""
    firsts = [TODAY + datetime.timedelta(days=366 * year) for year in range(100)]
    length = datetime.timedelta(days=365)
    return {"holidays": [{"first": str(day), "last": str(day + length)} for day in firsts[::-1]]}


def busiest_calendar():
    """Closed every other day, and with as many holidays as are allowed."""
    days = [str(TODAY + datetime.timedelta(days=2 + 7 * week)) for week in range(100)]
    return {
        "time_zone": "Europe/London",
        "closed_weekdays": ["monday", "wednesday", "friday"],
        "holidays": [{"first": day, "last": day} for day in days],
    }


server = start()
try:
    token = Client().call("POST", "/login", {"name": "meg", "password": PASSWORD})["token"]
    meg = Client(token)
    shelves = [f"s{number}" for number in range(SHELVES)]
    for name in shelves:
        meg.call("POST", "/shelves", {"name": name}, 201)
    meg.call("POST", "/shelves", {"name": "extra"}, 409)

    firsts, tokens = range(0, SHELVES * PER_SHELF, PER_MEMBER), []
    for first in firsts:
        joined = Client().call("POST", "/join", {"name": f"m{first}", "password": PASSWORD})
        meg.call("PUT", f"/people/{joined['id']}/role", {"role": "member"})
        tokens.append(joined["token"])
    with ThreadPoolExecutor(len(tokens)) as pool:
        list(pool.map(fill, firsts, tokens))

    server.kill()
    server.wait()
    server = start()
    meg, member = Client(token), Client(tokens[0])
    meg.call("POST", "/pieces", piece(0), 409)
    meg.timed("PATCH", "/calendar", busiest_calendar())
    meg.timed("POST", "/round", {"shelves": shelves})
    assert meg.timed("GET", "/jobs?limit=1000")["total"] >= SHELVES * PER_SHELF
    assert len(meg.timed("GET", "/round?limit=1000")["shelves"]) == SHELVES
    assert meg.timed("GET", "/warnings?limit=1000")["items"]
    own = member.timed("GET", "/pieces?limit=1000")["items"]
    assert len(own) == PER_MEMBER

    # A helper finds more pieces of each kind ready than are remembered.
    for each in own:
        meg.call("POST", f"/pieces/{each['id']}/reports", {"finding": "just_right"})
    meg.timed("POST", f"/pieces/{own[0]['id']}/reports", {"finding": "too_wet"})
    for each in own:
        member.call("POST", f"/pieces/{each['id']}/trimmed")
        member.call("POST", f"/pieces/{each['id']}/reports", {"finding": "fully_dry"})
    assert len(meg.timed("GET", "/firing-list?limit=1000")["items"]) == PER_MEMBER

    # With no closures there are no warnings, so this looks at every piece.
    meg.call("PATCH", "/calendar", {"closed_weekdays": [], "holidays": []})
    assert not meg.timed("GET", "/warnings")["items"]

    # Every piece that isn't trimmed gets a visit, and the calendar then closes that day.
    day = str(TODAY + datetime.timedelta(days=23))
    with ThreadPoolExecutor(len(tokens)) as pool:
        list(pool.map(lambda token: plan_visits(day, token), tokens[1:]))
    for calendar in longest_closure(), busiest_calendar():
        meg.call("PATCH", "/calendar", calendar)
        assert meg.timed("GET", "/jobs?limit=1000")["total"] > (SHELVES - 5) * PER_SHELF
        meg.timed("GET", "/round?limit=1000")
        warned = meg.timed("GET", "/warnings?limit=1000")["items"]
        assert any({"reason": "may_not_keep"} in each["warnings"] for each in warned)
    owner = Client(tokens[1])
    kept = f"/pieces/{owner.call('GET', '/pieces')['items'][0]['id']}"
    meg.timed("POST", f"{kept}/trimmed", status=403)
    owner.timed("PUT", f"{kept}/visit", {"day": day}, 409)
    owner.timed("DELETE", f"{kept}/visit", status=204)

    # Some of those members then trim all their pieces, and leave them wrapped tight.
    with ThreadPoolExecutor(len(tokens)) as pool:
        list(pool.map(leave_wrapped, tokens[1 : 1 + FORGETFUL]))
    assert meg.timed("GET", "/jobs?limit=1000")["total"] > (SHELVES - 5) * PER_SHELF
    meg.timed("GET", "/round?limit=1000")
    meg.timed("GET", "/warnings?limit=1000")
    warned = owner.timed("GET", "/warnings?limit=1000")["items"]
    assert [each["warnings"] for each in warned] == [[{"reason": "still_wrapped"}]] * 1000
    jobs = meg.call("GET", "/jobs?shelf=s5&limit=1000")["items"]
    helped = {each["id"] for each in warned if each["shelf"] == "s5" and each["help"]["wrapping"]}
    assert len(helped) == PER_SHELF // 2
    assert sorted(job["piece"] for job in jobs if job["task"] == "unwrap") == sorted(helped)
    assert meg.timed("POST", f"{kept}/unwrapped", status=403)["error"] == "help_not_wanted"
    assert meg.timed("POST", f"/pieces/{min(helped)}/unwrapped")["wrapping"] == "open"
    meg.timed("DELETE", "/round", status=204)

    # Someone who has as many pieces as are allowed holds every shelf, and is then removed.
    person = f"/people/{member.call('GET', '/me')['id']}"
    meg.call("PUT", f"{person}/role", {"role": "helper"})
    member.call("POST", "/round", {"shelves": shelves})
    meg.timed("DELETE", "/shelves/s0/hold", status=204)
    longest = "ab" * 2048
    meg.timed("PUT", f"{person}/password", {"password": longest}, 204)
    member = Client(Client().call("POST", "/login", {"name": "m0", "password": longest})["token"])
    member.timed("PUT", "/me/password", {"password": longest, "new_password": longest[::-1]})
    meg.timed("PUT", f"{person}/role", {"role": "applicant"})
    assert not any(shelf["held_until"] for shelf in meg.call("GET", "/shelves")["items"])
    meg.timed("DELETE", person, status=204)
    deadline = time.monotonic() + 60
    while meg.call("GET", "/firing-list")["items"]:
        assert time.monotonic() < deadline, "their pieces weren't deleted"
        time.sleep(0.1)

    # Another such member leaves, which takes her password, even if it's as long as is allowed.
    changed = owner.call("PUT", "/me/password", {"password": PASSWORD, "new_password": longest})
    owner = Client(changed["token"])
    owner.timed("DELETE", "/me", {"password": longest[::-1]}, 403)
    owner.timed("DELETE", "/me", {"password": longest}, 204)

    server.terminate()
    assert server.wait(30) == 0, "the server didn't stop cleanly"
finally:
    server.kill()
