#!/usr/bin/env python3
"""Stops and unloads tests in long holds, once others have filled the least memory in README.md."""
import json
import os
from concurrent.futures import ThreadPoolExecutor

from harness import COMPASS, GAUGES, MONTH, Server, read

LEAST_MEMORY = "32M"
NAMES = [f"{i:060}" for i in range(50)]


def at_once(work, items):
    with ThreadPoolExecutor(len(items)) as pool:
        return list(pool.map(work, items))


def example_plan(gauges=COMPASS, **limits):
    with open(os.path.join(os.path.dirname(__file__), "..", "example-plan.json")) as file:
        body = json.load(file)
    body["plan"]["gauges"] = gauges
    body["plan"]["limits"].update(limits)
    return body


def hold_for(client, readings, body):
    gauges = body["plan"]["gauges"]
    path = "/tests/" + client.call("POST", "/tests", body, 201)["id"]
    client.call("POST", path + "/start", {"dials_mm": dict.fromkeys(gauges, 0)})
    for _ in range(readings):
        read(client, path, 100, 1, gauges=gauges)
    return path, gauges


def fill_with_crews(server, tokens):
    """Has these engineers plan tests with full crews, until there's no room."""
    def fill(engineers):
        client = server.client()
        for client.token in engineers * 200:
            status, text = client.send("POST", "/tests", example_plan())
            if status != 201:
                return status
            path = f"/tests/{json.loads(text)['id']}/crew"
            for name in NAMES:
                status, _ = client.send("POST", path, {"name": name})
                if status != 204:
                    return status

    statuses = at_once(fill, [tokens[i::10] for i in range(10)])
    assert set(statuses) == {507}, statuses


def task(reply):
    return reply["prompt"]["task"], reply["prompt"]["target"]["load_kn"]


def stop_long_holds(server, tokens):
    holds = [
        (2_160, example_plan()),
        (2_160, example_plan()),
        (4_900, example_plan(GAUGES, rate_window_seconds=MONTH)),
    ]
    tests = at_once(lambda hold: hold_for(server.client(), *hold), holds)
    server.restart(STET_MEMORY=LEAST_MEMORY)
    fill_with_crews(server, tokens)

    assert task(read(server, tests[0][0], 100, 30, gauges=COMPASS)) == ("release_load", 0)
    for path, _ in tests[1:]:
        assert task(server.call("POST", path + "/stop", {"reason": "rain"})) == ("release_load", 0)
    for path, gauges in tests:
        reply = read(server, path, 0, 1, gauges=gauges)
        assert task(reply) == ("hold", 0) and reply["prompt"]["hold_began_at"]


server = Server()
try:
    server.token = server.join("ann")
    stop_long_holds(server, [server.join(name) for name in NAMES])
finally:
    server.kill()
