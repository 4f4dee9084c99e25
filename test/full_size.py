#!/usr/bin/env python3
# Starts the built server with no data, and takes it through the largest inputs that its limits
# allow. `run_steps` lists them.
import http.client
import json
import os
import re
import socket
import subprocess
import time
from pathlib import Path


def eventually(find):
    for _ in range(600):
        if found := find():
            return found
        time.sleep(0.1)
    raise TimeoutError(log.read_text())


def is_listening():
    with socket.socket() as probe:
        return probe.connect_ex(("127.0.0.1", port)) == 0


class Person:
    def __init__(self, name):
        self.name = name
        self.cookie = ""
        if name == "admin":
            self.call("account/sign_in", email="admin@example.com", password="a-long-password")
            return
        details = dict(name=name, email=f"{name}@example.com", password="a-long-password")
        self.call("account/join", **details, code=None)
        mailed = rf'"{name}@example.com": "Your code to join"\n.* (\S+)\n'
        code = eventually(lambda: re.search(mailed, log.read_text()))[1]
        self.call("account/join", **details, code=code)

    def call(self, export, **arguments):
        connection = http.client.HTTPConnection("127.0.0.1", port, timeout=30)
        headers = {
            "content-type": "application/json",
            "origin": f"http://127.0.0.1:{port}",
            "cookie": self.cookie,
        }
        connection.request("POST", f"/_calls/{export}", json.dumps(arguments), headers)
        reply = connection.getresponse()
        body = reply.read()
        assert reply.status == 200, (export, reply.status, body)
        if cookies := reply.headers.get_all("set-cookie"):
            self.cookie = "; ".join(cookie.split(";")[0] for cookie in cookies)
        return json.loads(body)

    def look(self, offer):
        return self.call("offer_page/get", id=offer)

    def ask(self, offer, wanted):
        self.call("asking/ask", seen=self.look(offer)["terms"], wanted=wanted)

    def close(self, offer):
        self.call("growing/close", seen=self.look(offer)["deal"])

    def set_disabled(self, member, is_disabled):
        ids = {person["name"]: person["id"] for person in self.call("people/list")}
        self.call("people/set_disabled", id=ids[member.name], is_disabled=is_disabled)


def longest_details():
    day = time.strftime("%F", time.gmtime(time.time() + 7 * 86400))
    listing = dict(
        produce="é" * 60, crop="plum", pile=999, note="é" * 500, day=day, hours="é" * 60, area="é" * 60
    )
    return dict(listing=listing, address="é" * 300)


def share_id(offer, portion):
    return dict(offer_id=offer, neighbor_id=portion["neighbor_id"], batch=portion["batch"])


def expect_mails(words, count, since):
    eventually(lambda: log.read_text()[since:].count(words) == count)


def fill_board(growers, ann, bo):
    """Each grower posts as many offers as they may, and Ann asks for all. Returns the last."""
    for grower in growers * 100:
        offer = grower.call("growing/post", details=longest_details())
        ann.ask(offer, 999)
    assert len(bo.call("board/list")["cards"]) == 500
    return offer


def share_out(gus, bo, offer):
    bo.ask(offer, 999)
    gus.close(offer)
    closed = bo.look(offer)
    assert [portion["pieces"] for portion in closed["portions"]] == [500, 499]
    assert closed["address"] == "é" * 300


def free_anns_half(gus, ann, offer):
    anns, bos = gus.look(offer)["portions"]
    gus.call("pickups/set_collected", share=share_id(offer, bos), is_collected=True)
    ann.call("pickups/give_back", id=offer, batch=anns["batch"])


def correct_count(gus, bo, offer):
    for was, now, spare in [(999, 499, 0), (499, 999, 500)]:
        gus.call("counting/correct", id=offer, change=dict(was=was, now=now))
        seen = bo.look(offer)
        assert (seen["listing"]["pile"], seen["pile_at_closing"], seen["spare"]) == (now, 999, spare)


def pass_on(gus, bo, offer):
    gus.call("passing_on/pass_on", seen=gus.call("passing_on/preview", id=offer))
    seen = bo.look(offer)
    assert seen["portions"][1]["batch"] == dict(collected_before=499, pieces=500)
    assert seen["spare"] == 0


def disable_grower_and_neighbor(admin, gus, ann, bo, offer):
    before = bo.look(offer)
    admin.set_disabled(gus, True)
    assert [card["askers"] for card in bo.call("board/list")["cards"]] == [1] * 400
    admin.set_disabled(ann, True)
    assert [card["askers"] for card in bo.call("board/list")["cards"]] == [0] * 400
    assert bo.look(offer) == {**before, "is_on_hold": True}


def chain_leftovers(hal, bo):
    """Returns 100 offers, each the leftovers of the one before. Bo has a piece of each."""
    details = longest_details()
    day = details["listing"]["day"]
    chain = [hal.call("growing/post", details=details)]
    for spare in range(998, 898, -1):
        offer = chain[-1]
        bo.ask(offer, 1)
        hal.close(offer)
        if len(chain) < 100:
            chain.append(hal.call("leftovers/offer_again", id=offer, seen_spare=spare, day=day))
    return chain


def move_chain(hal, bo, chain):
    share = share_id(chain[-1], bo.look(chain[-1])["portions"][0])
    hal.call("pickups/set_collected", share=share, is_collected=True)
    since = len(log.read_text())
    was = hal.call("growing/details_of", id=chain[0])
    now = {**was, "address": "ü" * 300}
    hal.call("growing/update", id=chain[0], change=dict(was=was, now=now), moves_leftovers=True)
    assert all(bo.look(offer)["address"] == "ü" * 300 for offer in chain)
    expect_mails("place has changed", 99, since)
    hal.call("pickups/set_collected", share=share, is_collected=False)
    expect_mails("place has changed", 100, since)


def hold_chain(admin, hal, bo):
    since = len(log.read_text())
    admin.set_disabled(hal, True)
    expect_mails("since hal's account is disabled", 100, since)
    assert bo.call("basket/count_to_collect") == 0
    admin.set_disabled(hal, False)
    assert len(bo.call("basket/mine")["to_collect"]) == 100


def run_steps():
    admin, ann, bo, hal = (Person(name) for name in ["admin", "ann", "bo", "hal"])
    growers = [Person(f"gus{number}") for number in range(5)]
    offer, gus = fill_board(growers, ann, bo), growers[-1]
    share_out(gus, bo, offer)
    free_anns_half(gus, ann, offer)
    correct_count(gus, bo, offer)
    pass_on(gus, bo, offer)
    disable_grower_and_neighbor(admin, gus, ann, bo, offer)

    move_chain(hal, bo, chain_leftovers(hal, bo))
    hold_chain(admin, hal, bo)


# `stet test --scripts` starts this in an empty folder.
port = int(os.environ["PORT"])
log = Path("server.log")
server = subprocess.Popen(
    [os.environ["PROGRAM"]],
    env={
        "PORT": str(port),
        "SMTP": "log",
        "ADMIN_EMAIL": "admin@example.com",
        "ADMIN_PASSWORD": "a-long-password",
    },
    stdout=log.open("w"),
    stderr=subprocess.STDOUT,
)
try:
    eventually(is_listening)
    run_steps()
finally:
    server.terminate()
    server.wait()
