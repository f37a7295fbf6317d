#!/usr/bin/env python3
"""Fills the built server with a large brewery's book, checks its figures, and times each screen."""
import http.client
import json
import os
import subprocess
import time
import uuid
from concurrent.futures import ThreadPoolExecutor

PUBS = 300
TAPS = 8
VISITS = 75  # to each pub, which is about three years of them
PORT = int(os.environ["PORT"])
LOGIN = {"email": "manager@example.com", "password": "a-long-password"}


class Client:
    def __init__(self, cookie=""):
        self.connection = http.client.HTTPConnection("127.0.0.1", PORT, timeout=60)
        self.cookie = cookie

    def call(self, export, **arguments):
        headers = {
            "content-type": "application/json",
            "cookie": self.cookie,
            "idempotency-key": str(uuid.uuid4()),
        }
        self.connection.request("POST", f"/_calls/{export}", json.dumps(arguments), headers)
        reply = self.connection.getresponse()
        body = reply.read()
        assert reply.status == 200, (export, reply.status, body)
        self.cookie = self.cookie or reply.getheader("set-cookie").split(";")[0]
        return json.loads(body)


def fill_pub(cookie, number, our_beer, today):
    """Tap 1 is won from a rival, tap 2 is lost to one, and the rest stay a rival's."""
    rep = Client(cookie)
    pub = rep.call("pubs/add", typed={"name": f"Pub {number}", "town": f"Town {number % 20}"})
    for tap in range(1, TAPS + 1):
        beer = "Curlew" if tap == 2 else f"Beer {(number + tap) % 200}"
        rep.call("taps/add", pub_id=pub, number=tap, pouring={"beer": beer, "brewery": "Oak"})

    def taps():
        return rep.call("taps/at_pub", pub_id=pub)

    def visit(shown, findings):
        seen = [tap["state"] for tap in shown]
        rep.call("visits/log", pub_id=pub, seen=seen, day=today, findings=findings)

    rep.call("pitches/open", tap=taps()[0]["state"], beer_id=our_beer)
    rep.call("pitches/decide", seen=taps()[0]["pitch"]["state"], outcome="won")
    shown = taps()
    for _ in range(VISITS):
        visit(shown, [{"tap_id": tap["id"], "found": "same"} for tap in shown])
    visit(shown, [{"tap_id": shown[1]["id"], "found": "changed", "beer": "Crown", "brewery": "Oak"}])
    return pub


def timed(client, export, **arguments):
    start = time.monotonic()
    answer = client.call(export, **arguments)
    print(f"{export}: {(time.monotonic() - start) * 1000:.0f} ms")
    return answer


def check_big_book():
    manager = Client()
    manager.call("account/sign_in", **LOGIN)
    our_beer = manager.call("beers/add", typed={"name": "Curlew", "brewer": "us"})
    with ThreadPoolExecutor(8) as pool:
        def fill(number):
            today = Client(manager.cookie).call("policy/today")
            return fill_pub(manager.cookie, number, our_beer, today)

        pubs = list(pool.map(fill, range(PUBS)))

    manager = Client(manager.cookie)
    total = timed(manager, "scoreboard/figures", period="all_time")["total"]
    assert (total["net"], total["counted"], total["waiting"]) == (-PUBS, 0, PUBS), total
    assert len(timed(manager, "checks/list")) == PUBS
    assert timed(manager, "checks/due_count") == 0
    assert len(timed(manager, "pubs/list")) == PUBS
    assert timed(manager, "pipeline/closed", mine=False, query={})["total"] == PUBS
    assert len(timed(manager, "diary/at_pub", pub_id=pubs[0], limit=15)["entries"]) == 15


settings = {"ADMIN_EMAIL": LOGIN["email"], "ADMIN_PASSWORD": LOGIN["password"], "DATA": "data"}
with open("server.log", "w") as log:
    server = subprocess.Popen(
        os.environ["PROGRAM"], env=os.environ | settings, stdout=subprocess.PIPE, stderr=log
    )
    try:
        assert server.stdout.readline().startswith(b"ready"), "the server didn't start"
        check_big_book()
    finally:
        server.terminate()
        server.wait()
