#!/usr/bin/env python3
"""Stops and unloads tests in long holds, once others have filled the least memory in README.md.

With --full, the tests are the largest allowed, and memory is used up in every way that it can be.
"""
import itertools
import json
import os
import sys
import threading
import time

from harness import (
    COMPASS, GAUGES, MAX_ENTRIES, MONTH, NAMES, PASSWORD, Client, Server, at_once, calls_for,
    fill_with_crews, join, kinds, log_in, new_test, plan_test, stages, staircase, start_test)

LEAST_MEMORY = "128M"


def example_plan(gauges=COMPASS, **limits):
    with open(os.path.join(os.path.dirname(__file__), "..", "example-plan.json")) as file:
        body = json.load(file)
    body["plan"]["gauges"] = gauges
    body["plan"]["limits"].update(limits)
    return body


def hold_for(client, readings, body):
    pile = start_test(client, body)
    for _ in range(readings):
        pile.read(100, 1)
    return pile


def stop_long_holds(server, token, fill_crews):
    holds = [
        (2_160, example_plan()),
        (2_160, example_plan()),
        (4_900, example_plan(GAUGES, rate_window_seconds=MONTH)),
    ]
    piles = at_once(lambda hold: hold_for(Client(token), *hold), holds)
    server.restart(STET_MEMORY=LEAST_MEMORY)
    fill_crews()

    log_in("ann")
    assert calls_for(piles[0].read(100, 30), "release_load", load_kn=0)
    for pile in piles[1:]:
        assert calls_for(pile.stop(), "release_load", load_kn=0)
    for pile in piles:
        reply = pile.read(0, 1)
        assert calls_for(reply, "hold", load_kn=0) and reply["prompt"]["hold_began_at"]


def refuse_only_new_seats(server, client):
    """Memory is full of crews when this begins."""
    server.restart(STET_MEMORY="129M")
    pile = plan_test(client, example_plan())
    for name in NAMES[:2]:
        pile.post("/crew", {"name": name}, 204)

    server.restart(STET_MEMORY=LEAST_MEMORY)
    assert client.call("POST", "/tests", example_plan(), 507)["error"] == "memory"
    assert pile.post("/crew", {"name": NAMES[2]}, 507)["error"] == "memory"
    pile.post("/crew", {"name": NAMES[0]}, 204)
    pile.post("/crew", {"name": "nobody"}, 400)
    pile.delete()


def largest_loading_hold(client):
    """Leaves a test of 100 stages two entries short of the one that would stop it."""
    loading, unloading = staircase(50, MONTH)
    pile = start_test(client, new_test(loading, unloading[:-1] + stages([0], 1), MONTH))
    for microns in range(MAX_ENTRIES // 2 - 3):
        pile.read(100, microns / 1000)
    return pile


def largest_unloading_hold(client):
    """Leaves a stopped test with 98 rows, and just enough room on its record to finish."""
    loading, unloading = staircase(50, 1)
    unloading[-2:] = stages([10_000], MONTH) + stages([0], 1)
    pile = start_test(client, new_test(loading, unloading, 1))
    for bar in range(100, 5_100, 100):
        pile.hold(bar, 0)
    for _ in range(48):
        pile.stop()
    for microns in range(MAX_ENTRIES - 152):
        pile.read(100, microns / 1000)
    return pile


def fill_with_accounts():
    """Signs members up until that's refused, and has each take all the sessions that they may."""
    def fill(address):
        client = Client(address=f"127.0.0.{address}")
        for i in itertools.count():
            login = {"name": f"{address}{i:063}", "password": PASSWORD}
            for route in ["/join"] + ["/login"] * 20:
                if client.send("POST", route, login)[0] != 200:
                    return

    at_once(fill, range(2, 6))


def fill_the_caches(piles):
    """The disk tables' caches and indexes grow with use, however little memory is left."""
    def work(pile):
        for _ in range(4_000):
            pile.read(5, 1)
        pile.get("/report")

    at_once(work, [pile.with_keys() for pile in piles])


def while_others_read(token, piles, work):
    routes = [pile.path + end for pile in piles for end in ["/prompt", "/report", "/record", ""]]
    is_done = threading.Event()

    def keep_reading(route):
        client = Client(token)
        while not is_done.is_set():
            client.send("GET", route)

    readers = [threading.Thread(target=keep_reading, args=[route]) for route in routes * 2]
    for reader in readers:
        reader.start()
    try:
        time.sleep(1)
        work()
    finally:
        is_done.set()
        for reader in readers:
            reader.join()


def stop_and_finish(pile, cause):
    if cause == "by_hand":
        reply = pile.stop()
    elif cause == "lowered_limit":
        reply = pile.change_limit(1)
    elif cause == "long_record":
        pile.read(100, 5)
        reply = pile.read(100, 5)
    else:
        reply = pile.read(*((10_000, 5) if cause == "load" else (100, 10_000)))
    assert "stopped" in kinds(reply) and calls_for(reply, "release_load", load_kn=0), reply
    assert pile.hold(0, 1)["prompt"]["task"] == "done"


def stop_the_largest_holds(server, token, fill_crews):
    causes = ["by_hand", "settlement", "load", "lowered_limit", "long_record"]
    builders = [largest_loading_hold] * len(causes) + [largest_unloading_hold]
    piles = at_once(lambda build: build(Client(token)), builders)
    client = Client(token)
    busy_piles = [start_test(client, new_test(*staircase(2, MONTH), 1)) for _ in range(20)]

    # A restart empties the caches, which leaves more for the crews.
    for fill in [fill_with_accounts, fill_crews, fill_crews]:
        server.restart(STET_MEMORY=LEAST_MEMORY)
        fill()
    fill_the_caches(busy_piles)

    keyed = [pile.with_keys() for pile in piles]
    cases = list(zip(keyed, causes + ["by_hand"]))
    while_others_read(token, piles, lambda: at_once(lambda case: stop_and_finish(*case), cases))
    for pile in piles:
        assert pile.get("/report")["phase"] == "finished"


server = Server()
try:
    token, others = join("ann"), [join(name) for name in NAMES]
    stop = stop_the_largest_holds if "--full" in sys.argv else stop_long_holds
    stop(server, token, lambda: fill_with_crews(others, example_plan(), threads=10))
    refuse_only_new_seats(server, Client(token))
finally:
    server.kill()
