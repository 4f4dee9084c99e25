#!/usr/bin/env python3
# Starts the built server with no data, and shares out the largest pile from a board of 500 offers
# whose texts are all as long as they may be, and whose growers have as many as they may. Then
# it corrects that pile's count and passes half of it on, and disables a grower, and a neighbor
# who is in every line. Last, it moves the longest chain of leftovers, and puts that on hold.
import http.client
import json
import os
import re
import socket
import subprocess
import time
from pathlib import Path


def eventually(find):
    for _ in range(600):
        if found := find():
            return found
        time.sleep(0.1)
    raise TimeoutError(log.read_text())


def is_listening():
    with socket.socket() as probe:
        return probe.connect_ex(("127.0.0.1", port)) == 0


class Person:
    def __init__(self, name):
        self.cookie = ""
        if name == "admin":
            self.call("account/sign_in", email="admin@example.com", password="a-long-password")
            return
        details = dict(name=name, email=f"{name}@example.com", password="a-long-password")
        self.call("account/join", **details, code=None)
        mailed = rf'"{name}@example.com": "Your code to join"\n.* (\S+)\n'
        code = eventually(lambda: re.search(mailed, log.read_text()))[1]
        self.call("account/join", **details, code=code)

    def call(self, export, **arguments):
        connection = http.client.HTTPConnection("127.0.0.1", port, timeout=30)
        headers = {
            "content-type": "application/json",
            "origin": f"http://127.0.0.1:{port}",
            "cookie": self.cookie,
        }
        connection.request("POST", f"/_calls/{export}", json.dumps(arguments), headers)
        reply = connection.getresponse()
        body = reply.read()
        assert reply.status == 200, (export, reply.status, body)
        if cookies := reply.headers.get_all("set-cookie"):
            self.cookie = "; ".join(cookie.split(";")[0] for cookie in cookies)
        return json.loads(body)


def share_out():
    ann, bo = Person("ann"), Person("bo")
    growers = [Person(f"gus{number}") for number in range(5)]
    day = time.strftime("%F", time.gmtime(time.time() + 7 * 86400))
    listing = dict(
        produce="é" * 60, crop="plum", pile=999, note="é" * 500, day=day, hours="é" * 60, area="é" * 60
    )
    for gus in growers * 100:
        offer = gus.call("growing/post", details=dict(listing=listing, address="é" * 300))
        terms = ann.call("offer_page/get", id=offer)["terms"]
        ann.call("asking/ask", seen=terms, wanted=999)
    assert len(bo.call("board/list")["cards"]) == 500

    bo.call("asking/ask", seen=terms, wanted=999)
    gus.call("growing/close", seen=gus.call("offer_page/get", id=offer)["deal"])
    closed = bo.call("offer_page/get", id=offer)
    assert [portion["pieces"] for portion in closed["portions"]] == [500, 499]
    assert closed["address"] == "é" * 300

    anns, bos = closed["portions"]
    share = dict(offer_id=offer, neighbor_id=bos["neighbor_id"], batch=bos["batch"])
    gus.call("pickups/set_collected", share=share, is_collected=True)
    ann.call("pickups/give_back", id=offer, batch=anns["batch"])
    for was, now, spare in [(999, 499, 0), (499, 999, 500)]:
        gus.call("counting/correct", id=offer, change=dict(was=was, now=now))
        seen = bo.call("offer_page/get", id=offer)
        assert (seen["listing"]["pile"], seen["pile_at_closing"], seen["spare"]) == (now, 999, spare)
    gus.call("passing_on/pass_on", seen=gus.call("passing_on/preview", id=offer))
    closed = bo.call("offer_page/get", id=offer)
    assert closed["portions"][1]["batch"] == dict(collected_before=499, pieces=500)
    assert closed["spare"] == 0

    admin = Person("admin")
    ids = {person["name"]: person["id"] for person in admin.call("people/list")}
    admin.call("people/set_disabled", id=ids["gus4"], is_disabled=True)
    assert [card["askers"] for card in bo.call("board/list")["cards"]] == [1] * 400
    admin.call("people/set_disabled", id=ids["ann"], is_disabled=True)
    assert [card["askers"] for card in bo.call("board/list")["cards"]] == [0] * 400
    assert bo.call("offer_page/get", id=offer) == {**closed, "is_on_hold": True}
    move_leftovers(bo, admin, listing)


def move_leftovers(bo, admin, listing):
    def expect_mails(words, count):
        eventually(lambda: log.read_text()[start:].count(words) == count)

    hal = Person("hal")
    chain = [hal.call("growing/post", details=dict(listing=listing, address="é" * 300))]
    for spare in range(998, 898, -1):
        offer = chain[-1]
        bo.call("asking/ask", seen=bo.call("offer_page/get", id=offer)["terms"], wanted=1)
        hal.call("growing/close", seen=hal.call("offer_page/get", id=offer)["deal"])
        if len(chain) < 100:
            chain.append(hal.call("leftovers/offer_again", id=offer, seen_spare=spare, day=listing["day"]))

    bos = bo.call("offer_page/get", id=offer)["portions"][0]
    share = dict(offer_id=offer, neighbor_id=bos["neighbor_id"], batch=bos["batch"])
    hal.call("pickups/set_collected", share=share, is_collected=True)
    start = len(log.read_text())
    was = hal.call("growing/details_of", id=chain[0])
    now = {**was, "address": "ü" * 300}
    hal.call("growing/update", id=chain[0], change=dict(was=was, now=now), moves_leftovers=True)
    assert all(bo.call("offer_page/get", id=id)["address"] == "ü" * 300 for id in chain)
    expect_mails("place has changed", 99)
    hal.call("pickups/set_collected", share=share, is_collected=False)
    expect_mails("place has changed", 100)

    hal_id = next(person["id"] for person in admin.call("people/list") if person["name"] == "hal")
    admin.call("people/set_disabled", id=hal_id, is_disabled=True)
    expect_mails("since hal's account is disabled", 100)
    assert bo.call("basket/count_to_collect") == 0
    admin.call("people/set_disabled", id=hal_id, is_disabled=False)
    assert len(bo.call("basket/mine")["to_collect"]) == 100


# `stet test --scripts` starts this in an empty folder.
port = int(os.environ["PORT"])
log = Path("server.log")
server = subprocess.Popen(
    [os.environ["PROGRAM"]],
    env={
        "PORT": str(port),
        "SMTP": "log",
        "ADMIN_EMAIL": "admin@example.com",
        "ADMIN_PASSWORD": "a-long-password",
    },
    stdout=log.open("w"),
    stderr=subprocess.STDOUT,
)
try:
    eventually(is_listening)
    share_out()
finally:
    server.terminate()
    server.wait()
