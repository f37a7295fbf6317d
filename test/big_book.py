#!/usr/bin/env python3
"""Fills the built server with a large brewery's book, checks its figures, and times each screen."""
import http.client
import json
import os
import subprocess
import time
import uuid
from concurrent.futures import ThreadPoolExecutor
from contextlib import contextmanager
from functools import partial

PUBS = 300
TAPS = 8
MOST_TAPS = 999
VISITS = 75  # to each pub, which is about three years of them
HANDOVERS = 2001  # of one pitch
PORT = int(os.environ["PORT"])
LOGIN = {"email": "manager@example.com", "password": "a-long-password"}


class Client:
    def __init__(self, cookie=""):
        self.connection = http.client.HTTPConnection("127.0.0.1", PORT, timeout=60)
        self.cookie = cookie

    def call(self, export, status=200, **arguments):
        headers = {
            "content-type": "application/json",
            "cookie": self.cookie,
            "idempotency-key": str(uuid.uuid4()),
        }
        self.connection.request("POST", f"/_calls/{export}", json.dumps(arguments), headers)
        reply = self.connection.getresponse()
        body = reply.read()
        assert reply.status == status, (export, reply.status, body)
        self.cookie = self.cookie or reply.getheader("set-cookie").split(";")[0]
        return json.loads(body)


def fill_pub(cookie, number, our_beer, today):
    """Tap 1 is won from a rival, tap 2 is lost to one, and every third visit finds them all moved."""
    rep = Client(cookie)
    pub = rep.call("pubs/add", typed={"name": f"Pub {number}", "town": f"Town {number % 20}"})
    for tap in range(1, TAPS + 1):
        beer = "Curlew" if tap == 2 else f"Beer {(number + tap) % 200}"
        rep.call("taps/add", pub_id=pub, number=tap, pouring={"beer": beer, "brewery": "Oak"})

    def taps():
        return rep.call("taps/at_pub", pub_id=pub)

    def visit(shown, findings):
        seen = [tap["state"] for tap in shown]
        rep.call("visits/log", pub_id=pub, seen=seen, day=today, findings=findings)

    rep.call("pitches/open", tap=taps()[0]["state"], beer_id=our_beer)
    rep.call("pitches/decide", seen=taps()[0]["pitch"]["state"], outcome="won")
    shown = taps()
    visit(shown, [{"tap_id": shown[1]["id"], "found": "changed", "beer": "Crown", "brewery": "Oak"}])
    shown = taps()
    for count in range(VISITS):
        if count % 3 == 0:
            visit(shown, moved_along(shown))
            shown = taps()
        else:
            visit(shown, [{"tap_id": tap["id"], "found": "same"} for tap in shown])
    rep.call("pitches/open", tap=shown[0]["state"], beer_id=our_beer)
    return pub


def moved_along(shown):
    return [
        {"tap_id": tap["id"], "found": "changed", "beer": shown[at - 1]["beer"]["name"]}
        for at, tap in enumerate(shown)
    ]


def hand_round(manager, pub):
    """Every pitch at the pub is handed over, and one then goes to and fro. No figure changes."""
    team = [person["id"] for person in manager.call("people/list")]
    board = manager.call("scoreboard/figures", period="all_time")
    holdings = [tap["pitch"]["holding"] for tap in manager.call("taps/at_pub", pub_id=pub)]
    for seen in holdings[1:] + holdings[:1] * HANDOVERS:
        to_id = next(id for id in team if id != seen["rep_id"])
        call = partial(timed, manager) if seen["times_handed"] == HANDOVERS - 1 else manager.call
        call("handovers/hand_over", seen=seen, to_id=to_id)
        seen.update(rep_id=to_id, times_handed=seen["times_handed"] + 1)
    assert manager.call("scoreboard/figures", period="all_time") == board
    pitches = [tap["pitch"] for tap in manager.call("taps/at_pub", pub_id=pub)]
    assert {(it["made_by"], it["rep"]) for it in pitches} == {("Sales manager", "Sales manager 2")}


def set_zone(manager, zone):
    was = manager.call("policy/current")
    manager.call("policy/update", change={"was": was, "now": was | {"time_zone": zone}})


def miss_every_pitch(rep, pub, day):
    """A visit finds each pitched beer too early, is saved as dated, and is then taken back."""
    shown = rep.call("taps/at_pub", pub_id=pub)
    findings = [{"tap_id": tap["id"], "found": "changed", "beer": "Curlew"} for tap in shown]
    visit = {"pub_id": pub, "seen": [tap["state"] for tap in shown], "day": day, "findings": findings}
    assert timed(rep, "visits/log", status=400, **visit)["code"] == "misses-pitch"
    missed = timed(rep, "visits/missed_pitches", day=day, findings=findings)
    assert len(missed) == MOST_TAPS
    timed(rep, "visits/log", given_up=[pitch["id"] for pitch in missed], **visit)

    entry = timed(rep, "diary/at_pub", pub_id=pub, limit=15)["entries"][0]
    timed(rep, "corrections/take_back_visit", id=entry["id"])
    struck = timed(rep, "diary/at_pub", pub_id=pub, limit=15)["entries"][0]
    assert struck["taken_back"] and len(struck["news"]) == MOST_TAPS
    assert rep.call("taps/at_pub", pub_id=pub) == shown


def check_longest_bar(rep, our_beer):
    """A pub has as many taps as it can, each with an open pitch, and all of its beers move."""
    pub = rep.call("pubs/add", typed={"name": "The Long Bar", "town": "Otley"})
    # These two zones are 26 hours apart, so the pitches are opened on a later day than the taps.
    set_zone(rep, "Etc/GMT+12")
    for tap in range(1, MOST_TAPS + 1):
        rep.call("taps/add", pub_id=pub, number=tap, pouring={"beer": f"Beer {tap}", "brewery": "Oak"})
    added_on = rep.call("policy/today")
    set_zone(rep, "Etc/GMT-14")
    for tap in rep.call("taps/at_pub", pub_id=pub):
        rep.call("pitches/open", tap=tap["state"], beer_id=our_beer)

    hand_round(rep, pub)
    miss_every_pitch(rep, pub, added_on)
    shown = timed(rep, "taps/at_pub", pub_id=pub)
    findings = moved_along(shown)
    findings[0]["beer"] = "Curlew"
    seen = [tap["state"] for tap in shown]
    timed(rep, "visits/log", pub_id=pub, seen=seen, day=rep.call("policy/today"), findings=findings)
    assert len(timed(rep, "diary/at_pub", pub_id=pub, limit=15)["entries"][0]["news"]) == MOST_TAPS
    assert len(timed(rep, "pipeline/open")) == PUBS + MOST_TAPS - 1
    won = [check for check in rep.call("checks/list") if check["at"]["pub_id"] == pub]
    assert [check["replaced"] for check in won] == [f"Beer {MOST_TAPS}"], won


def timed(client, export, **arguments):
    start = time.monotonic()
    answer = client.call(export, **arguments)
    print(f"{export}: {(time.monotonic() - start) * 1000:.0f} ms")
    return answer


def check_big_book():
    manager = Client()
    manager.call("account/sign_in", **LOGIN)
    our_beer = manager.call("beers/add", typed={"name": "Curlew", "brewer": "us"})
    with ThreadPoolExecutor(8) as pool:
        def fill(number):
            today = Client(manager.cookie).call("policy/today")
            return fill_pub(manager.cookie, number, our_beer, today)

        pubs = list(pool.map(fill, range(PUBS)))

    manager = Client(manager.cookie)
    total = timed(manager, "scoreboard/figures", period="all_time")["total"]
    assert (total["net"], total["counted"], total["waiting"]) == (-PUBS, 0, PUBS), total
    assert [check["at"]["tap"] for check in timed(manager, "checks/list")] == [2] * PUBS
    assert timed(manager, "checks/due_count") == 0
    assert len(timed(manager, "pubs/list")) == PUBS
    assert timed(manager, "pipeline/closed", mine=False, query={})["total"] == PUBS
    assert len(timed(manager, "diary/at_pub", pub_id=pubs[0], limit=15)["entries"]) == 15
    assert len(timed(manager, "pipeline/open")) == PUBS
    assert len(timed(manager, "taps/at_pub", pub_id=pubs[0])) == TAPS
    check_longest_bar(manager, our_beer)


@contextmanager
def serving(email):
    settings = {"ADMIN_EMAIL": email, "ADMIN_PASSWORD": LOGIN["password"], "DATA": "data"}
    with open("server.log", "w") as log:
        server = subprocess.Popen(
            os.environ["PROGRAM"], env=os.environ | settings, stdout=subprocess.PIPE, stderr=log
        )
        try:
            assert server.stdout.readline().startswith(b"ready"), "the server didn't start"
            yield
        finally:
            server.terminate()
            server.wait()


# There's no mail to invite a colleague by, so a second start adds another manager.
with serving(LOGIN["email"]):
    pass
with serving("second@example.com"):
    check_big_book()
