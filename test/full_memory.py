#!/usr/bin/env python3
"""Stops and unloads tests in long holds, once others have filled the least memory in README.md.

With --full, the tests are the largest allowed, and memory is used up in every way that it can be.
"""
import itertools
import json
import os
import sys
import threading
import time
from concurrent.futures import ThreadPoolExecutor

from harness import (
    COMPASS, GAUGES, MAX_ENTRIES, MONTH, PASSWORD, Server, kinds, read, stages, staircase,
    start_test)

LEAST_MEMORY = "128M"
NAMES = [f"{i:060}" for i in range(50)]


def at_once(work, items):
    with ThreadPoolExecutor(len(items)) as pool:
        return list(pool.map(work, items))


def example_plan(gauges=COMPASS, **limits):
    with open(os.path.join(os.path.dirname(__file__), "..", "example-plan.json")) as file:
        body = json.load(file)
    body["plan"]["gauges"] = gauges
    body["plan"]["limits"].update(limits)
    return body


def hold_for(client, readings, body):
    gauges = body["plan"]["gauges"]
    path = "/tests/" + client.call("POST", "/tests", body, 201)["id"]
    client.call("POST", path + "/start", {"dials_mm": dict.fromkeys(gauges, 0)})
    for _ in range(readings):
        read(client, path, 100, 1, gauges=gauges)
    return path, gauges


def fill_with_crews(server, tokens):
    """Has these engineers plan tests with full crews, until there's no room."""
    def fill(engineers):
        client = server.client()
        for client.token in engineers * 200:
            status, text = client.send("POST", "/tests", example_plan())
            if status != 201:
                return status
            path = f"/tests/{json.loads(text)['id']}/crew"
            for name in NAMES:
                status, _ = client.send("POST", path, {"name": name})
                if status != 204:
                    return status

    statuses = at_once(fill, [tokens[i::10] for i in range(10)])
    assert set(statuses) == {507}, statuses


def task(reply):
    return reply["prompt"]["task"], reply["prompt"]["target"]["load_kn"]


def stop_long_holds(server, tokens):
    holds = [
        (2_160, example_plan()),
        (2_160, example_plan()),
        (4_900, example_plan(GAUGES, rate_window_seconds=MONTH)),
    ]
    tests = at_once(lambda hold: hold_for(server.client(), *hold), holds)
    server.restart(STET_MEMORY=LEAST_MEMORY)
    fill_with_crews(server, tokens)

    server.call("POST", "/login", {"name": "ann", "password": PASSWORD})
    assert task(read(server, tests[0][0], 100, 30, gauges=COMPASS)) == ("release_load", 0)
    for path, _ in tests[1:]:
        assert task(server.call("POST", path + "/stop", {"reason": "rain"})) == ("release_load", 0)
    for path, gauges in tests:
        reply = read(server, path, 0, 1, gauges=gauges)
        assert task(reply) == ("hold", 0) and reply["prompt"]["hold_began_at"]


def refuse_only_new_seats(server):
    """Memory is full of crews when this begins."""
    server.restart(STET_MEMORY="129M")
    path = "/tests/" + server.call("POST", "/tests", example_plan(), 201)["id"]
    for name in NAMES[:2]:
        server.call("POST", path + "/crew", {"name": name}, 204)

    server.restart(STET_MEMORY=LEAST_MEMORY)
    assert server.call("POST", "/tests", example_plan(), 507)["error"] == "memory"
    assert server.call("POST", path + "/crew", {"name": NAMES[2]}, 507)["error"] == "memory"
    server.call("POST", path + "/crew", {"name": NAMES[0]}, 204)
    server.call("POST", path + "/crew", {"name": "nobody"}, 400)
    server.call("DELETE", path, status=204)


def largest_loading_hold(client):
    """Leaves a test of 100 stages two entries short of the one that would stop it."""
    loading, unloading = staircase(50, MONTH)
    path = start_test(client, loading, unloading[:-1] + stages([0], 1), MONTH)
    for microns in range(MAX_ENTRIES // 2 - 3):
        read(client, path, 100, microns / 1000)
    return path


def largest_unloading_hold(client):
    """Leaves a stopped test with 98 rows, and just enough room on its record to finish."""
    loading, unloading = staircase(50, 1)
    path = start_test(client, loading, unloading[:-2] + stages([10_000], MONTH) + stages([0], 1), 1)
    for bar in range(100, 5_100, 100):
        read(client, path, bar, 0)
        time.sleep(1.1)
        read(client, path, bar, 0)
    for _ in range(48):
        client.call("POST", path + "/stop", {"reason": "rain"})
    for microns in range(MAX_ENTRIES - 152):
        read(client, path, 100, microns / 1000)
    return path


def fill_with_accounts(server):
    """Signs members up until that's refused, and has each take all the sessions that they may."""
    def fill(address):
        client = server.client(address=f"127.0.0.{address}")
        for i in itertools.count():
            login = {"name": f"{address}{i:063}", "password": PASSWORD}
            for route in ["/join"] + ["/login"] * 20:
                if client.send("POST", route, login)[0] != 200:
                    return

    at_once(fill, range(2, 6))


def fill_the_caches(server, paths):
    """The disk tables' caches and indexes grow with use, however little memory is left."""
    def work(path):
        client = server.client()
        client.sends_keys = True
        for _ in range(4_000):
            read(client, path, 5, 1)
        client.call("GET", path + "/report")

    at_once(work, paths)


def while_others_read(server, paths, work):
    routes = [path + route for path in paths for route in ["/prompt", "/report", "/record", ""]]
    is_done = threading.Event()

    def keep_reading(route):
        client = server.client()
        while not is_done.is_set():
            client.send("GET", route, None)

    readers = [threading.Thread(target=keep_reading, args=[route]) for route in routes * 2]
    for reader in readers:
        reader.start()
    try:
        time.sleep(1)
        work()
    finally:
        is_done.set()
        for reader in readers:
            reader.join()


def stop_and_finish(client, path, cause):
    client.sends_keys = True
    reason = "x" * 500
    if cause == "by_hand":
        reply = client.call("POST", path + "/stop", {"reason": reason})
    elif cause == "lowered_limit":
        change = {"stop_at_settlement_mm": 1, "reason": reason}
        reply = client.call("POST", path + "/settlement-limit", change)
    elif cause == "long_record":
        read(client, path, 100, 5)
        reply = read(client, path, 100, 5)
    else:
        reply = read(client, path, *((10_000, 5) if cause == "load" else (100, 10_000)))
    assert "stopped" in kinds(reply) and task(reply) == ("release_load", 0), reply

    read(client, path, 0, 1)
    time.sleep(1.1)
    assert read(client, path, 0, 1)["prompt"]["task"] == "done"


def stop_the_largest_holds(server, tokens):
    causes = ["by_hand", "settlement", "load", "lowered_limit", "long_record"]
    builders = [largest_loading_hold] * len(causes) + [largest_unloading_hold]
    paths = at_once(lambda build: build(server.client()), builders)
    busy_paths = [start_test(server, *staircase(2, MONTH), 1) for _ in range(20)]

    # A restart empties the caches, which leaves more for the crews.
    for fill in [fill_with_accounts] + [lambda server: fill_with_crews(server, tokens)] * 2:
        server.restart(STET_MEMORY=LEAST_MEMORY)
        fill(server)
    fill_the_caches(server, busy_paths)

    cases = list(zip(paths, causes + ["by_hand"]))
    while_others_read(
        server, paths, lambda: at_once(lambda case: stop_and_finish(server.client(), *case), cases))
    for path in paths:
        assert server.client().call("GET", path + "/report")["phase"] == "finished"


server = Server()
try:
    server.token = server.join("ann")
    stop = stop_the_largest_holds if "--full" in sys.argv else stop_long_holds
    stop(server, [server.join(name) for name in NAMES])
    refuse_only_new_seats(server)
finally:
    server.kill()
