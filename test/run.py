#!/usr/bin/env python3
"""Takes the built server through a test in real time, old data, the largest plans and little memory.

With --full, those plans take readings until their records are full, and memory is filled too.
"""
import itertools
import json
import os
import sys
import tarfile
import time

from harness import (
    COMPASS, GAUGES, MAX_ENTRIES, MONTH, PASSWORD, Server, kinds, new_test, read, stages, staircase,
    start_test)

# Less than README.md asks for, so that records outgrow it sooner. It's enough for short holds.
LITTLE_MEMORY = "32M"


def change_limit(server, path, mm, status=200):
    change = {"stop_at_settlement_mm": mm, "reason": "x" * 500}
    return server.call("POST", path + "/settlement-limit", change, status)


def count_entries(server, path):
    count, cursor = 0, ""
    while cursor is not None:
        page = server.call("GET", f"{path}?limit=1000&from={cursor}")
        count, cursor = count + len(page["entries"]), page["next"]
    return count


def follow_the_prompts(server):
    path = start_test(server, stages([1000, 2000], 1), stages([0], 1), window=1)
    prompt = server.call("GET", path + "/prompt")
    for mm in [1.5, 4.25, 1]:
        target = prompt["target"]
        read(server, path, target["pressure_bar"], mm)
        time.sleep(1.1)
        prompt = read(server, path, target["pressure_bar"], mm)["prompt"]
        assert prompt["target"] != target, prompt
    assert prompt["task"] == "done"
    assert server.call("GET", path + "/report")["rebound_mm"] == 3.25


def go_on_from_old_data(server):
    """old-data.tar.gz is from the last build that couldn't change a limit. It has one test of two
    cycles, which has been through stage 1."""
    os.makedirs("old-data/store")
    with tarfile.open(os.path.join(os.path.dirname(__file__), "old-data.tar.gz")) as archive:
        for member in archive:
            with open("old-data/" + member.name, "wb") as file:
                file.write(archive.extractfile(member).read())
    server.restart(DATA="old-data")
    server.token = server.call("POST", "/login", {"name": "ann", "password": PASSWORD})["token"]
    path = "/tests/" + server.call("GET", "/tests")["tests"][0]["id"]

    def limits():
        shown = [server.call("GET", path + route) for route in ["/prompt", "/report"]]
        shown.append(server.call("GET", path)["plan"]["limits"])
        return [each["stop_at_settlement_mm"] for each in shown]

    def task(reply):
        return reply["prompt"]["task"], reply["prompt"]["target"]["stage"]

    assert limits() == [25, 25, 25]
    reply = change_limit(server, path, 40)
    assert reply["departures"] == [{"kind": "limit_changed", "from_mm": 25, "to_mm": 40}]
    assert task(reply) == ("add_load", 2)
    server.restart(DATA="old-data")
    assert limits() == [40, 40, 25]

    for mm in [25, 39.999]:
        reply = read(server, path, 200, mm, gauges=COMPASS)
        assert kinds(reply) == [] and task(reply) == ("hold", 2), reply
    reply = read(server, path, 200, 40, gauges=COMPASS)
    assert kinds(reply) == ["limit_reached", "stopped", "stage_cut_short"] + ["stage_skipped"] * 4
    assert [each["stage"] for each in reply["departures"][2:]] == [2, 5, 6, 7, 8]
    assert task(reply) == ("release_load", 3)
    server.token = None
    server.restart()


def run_the_largest_plan(server, entries):
    path = start_test(server, *staircase(50, MONTH), MONTH)
    prompt = server.call("GET", path + "/prompt")
    for mm in range(1, entries - 1):
        prompt = read(server, path, prompt["target"]["pressure_bar"], mm)["prompt"]
    # No row is as deep as the latest reading, so this takes the whole record.
    assert server.call("GET", path + "/report")["max_settlement_mm"] == entries - 2
    is_full = entries == MAX_ENTRIES
    assert prompt["is_stopped"] == is_full
    assert read(server, path, 100, 10_000)["prompt"]["phase"] == "unloading"
    if is_full:
        assert read(server, path, 0, 0, status=409)["error"] == "record_full"

    server.restart()
    assert count_entries(server, path + "/record") == entries
    assert count_entries(server, path + "/departures") >= 1
    assert server.call("GET", path + "/report")["rows"][0]["is_cut_short"]
    server.call("DELETE", path, status=204 if is_full else 409)


def reopen_after_many_readings(server, entries):
    """Reopens a stage at the last entry before a long record would stop the test."""
    path = start_test(server, *staircase(50, 1), window=1)
    read(server, path, 100, 1)
    time.sleep(1.1)
    for _ in range(entries // 2 - 4):
        assert read(server, path, 100, 1)["prompt"]["target"]["stage"] == 2
    reply = read(server, path, 100, 9)
    assert kinds(reply) == ["stage_reopened"], reply
    assert server.call("GET", path + "/report")["rows"] == []


def run_ten_cycles(server, entries):
    """Gives up nine of ten cycles in one test, and finishes all ten in another."""
    def start(size):
        loading, unloading = staircase(size, 1)
        further = [{"loading": loading, "unloading": unloading}] * 9
        return start_test(server, loading, unloading, window=1, further_cycles=further)

    departures = server.call("POST", start(5) + "/stop", {"reason": "x" * 500})["departures"]
    skipped = [each["stage"] for each in departures if each["kind"] == "stage_skipped"]
    assert skipped == [*range(2, 10), *range(11, 101)], skipped

    path = start(1)
    for cycle in range(1, 11):
        for bar, mm in [(100, cycle + 5), (0, cycle)]:
            if (cycle, bar) == (10, 0):
                for _ in range(entries - 41):
                    read(server, path, 50, mm)
            read(server, path, bar, mm)
            time.sleep(1.1)
            read(server, path, bar, mm)

    report = server.call("GET", path + "/report")
    assert report["phase"] == "finished" and count_entries(server, path + "/record") == entries
    figures = [list(each.values()) for each in report["cycles"]]
    assert figures == [[n, 10_000, n + 5, n, 5, 1] for n in range(1, 11)], figures


def change_the_limit_at_every_entry(server, entries):
    path = start_test(server, *staircase(50, MONTH), MONTH)
    read(server, path, 100, 1)
    for mm in range(entries - 2, 1, -1):
        assert change_limit(server, path, mm)["prompt"]["stop_at_settlement_mm"] == mm
    assert kinds(change_limit(server, path, 1)).count("limit_reached") == 1
    if entries == MAX_ENTRIES:
        assert change_limit(server, path, 2, status=409)["error"] == "record_full"

    report = server.call("GET", path + "/report")
    assert report["is_stopped"] and report["stop_at_settlement_mm"] == 1
    assert count_entries(server, path + "/departures") == entries - 2


def outgrow_memory(server):
    """Saves far more readings and stored replies than memory could hold."""
    paths = [start_test(server, *staircase(2, MONTH), 1) for _ in range(10)]
    server.restart(STET_MEMORY=LITTLE_MEMORY)
    server.sends_keys = True
    for path in paths * 1_000:
        read(server, path, 5, 1)


def fill_memory(server):
    """Has other engineers plan tests with full crews, until the store refuses."""
    owner, names = server.token, [f"{i:060}" for i in range(50)]
    tokens = [server.join(name) for name in names]
    server.restart(STET_MEMORY=LITTLE_MEMORY)
    for token in tokens * 200:
        server.token = token
        status, text = server.send("POST", "/tests", new_test(*staircase(2, MONTH), 1, GAUGES))
        if status != 201:
            break
        for name in names:
            server.send("POST", f"/tests/{json.loads(text)['id']}/crew", {"name": name})
    assert status == 507, (status, text)
    server.token = owner


def stop_when_short_of_room(server, use_up_room):
    shapes = [(COMPASS, 2), (GAUGES, 2), (GAUGES, 50)]
    cases = list(itertools.product(shapes, ["settlement", "load", "by_hand"], [False, True]))
    paths = [start_test(server, *staircase(size, 1), 1, gauges) for (gauges, size), _, _ in cases]
    use_up_room(server)

    for path, ((gauges, _), cause, has_key) in zip(paths, cases):
        server.sends_keys = has_key
        if cause == "by_hand":
            server.call("POST", path + "/stop", {"reason": "x" * 500})
        else:
            bar, mm = (10_000, 1) if cause == "load" else (100, 10_000)
            read(server, path, bar, mm, gauges=gauges)
        assert server.call("GET", path + "/prompt")["phase"] == "unloading"
        read(server, path, 0, 1, gauges=gauges)

    time.sleep(1.1)
    for path, ((gauges, _), _, has_key) in zip(paths, cases):
        server.sends_keys = has_key
        assert read(server, path, 0, 1, gauges=gauges)["prompt"]["task"] == "done"
        server.call("DELETE", path, status=204)


server = Server()
try:
    go_on_from_old_data(server)
    server.token = server.join("ann")
    follow_the_prompts(server)
    entries = MAX_ENTRIES if "--full" in sys.argv else 1_000
    run_the_largest_plan(server, entries)
    reopen_after_many_readings(server, entries)
    run_ten_cycles(server, entries)
    change_the_limit_at_every_entry(server, entries)
    stop_when_short_of_room(server, outgrow_memory)
    if "--full" in sys.argv:
        stop_when_short_of_room(server, fill_memory)
    server.process.terminate()
    assert server.process.wait(30) == 0, "the server didn't stop cleanly"
finally:
    server.kill()
