#!/usr/bin/env python3
"""Takes the built server through a test in real time, old data, the largest plans and little memory.

With --full, those plans take readings until their records are full, and memory is filled too.
"""
import itertools
import os
import sys
import tarfile
import time

from harness import (
    COMPASS, GAUGES, MAX_ENTRIES, MONTH, NAMES, Client, Pile, Server, calls_for, fill_with_crews,
    join, kinds, log_in, new_test, stages, staircase, start_test)

# Less than README.md asks for, so that records outgrow it sooner. It's enough for short holds.
LITTLE_MEMORY = "32M"


def count_entries(pile, route):
    count, cursor = 0, ""
    while cursor is not None:
        page = pile.get(f"{route}?limit=1000&from={cursor}")
        count, cursor = count + len(page["entries"]), page["next"]
    return count


def follow_the_prompts(client):
    pile = start_test(client, new_test(stages([1000, 2000], 1), stages([0], 1), window=1))
    prompt = pile.get("/prompt")
    for mm in [1.5, 4.25, 1]:
        target = prompt["target"]
        prompt = pile.hold(target["pressure_bar"], mm)["prompt"]
        assert prompt["target"] != target, prompt
    assert prompt["task"] == "done"
    assert pile.get("/report")["rebound_mm"] == 3.25


def go_on_from_old_data(server):
    """old-data.tar.gz is from the last build that couldn't change a limit. It has one test of two
    cycles, which has been through stage 1."""
    os.makedirs("old-data/store")
    with tarfile.open(os.path.join(os.path.dirname(__file__), "old-data.tar.gz")) as archive:
        for member in archive:
            with open("old-data/" + member.name, "wb") as file:
                file.write(archive.extractfile(member).read())
    server.restart(DATA="old-data")
    client = Client(log_in("ann"))
    pile = Pile(client, "/tests/" + client.call("GET", "/tests")["tests"][0]["id"], COMPASS)

    def limits():
        shown = [pile.get(route) for route in ["/prompt", "/report"]]
        shown.append(pile.get()["plan"]["limits"])
        return [each["stop_at_settlement_mm"] for each in shown]

    assert limits() == [25, 25, 25]
    reply = pile.change_limit(40)
    assert reply["departures"] == [{"kind": "limit_changed", "from_mm": 25, "to_mm": 40}]
    assert calls_for(reply, "add_load", stage=2)
    server.restart(DATA="old-data")
    assert limits() == [40, 40, 25]

    for mm in [25, 39.999]:
        reply = pile.read(200, mm)
        assert kinds(reply) == [] and calls_for(reply, "hold", stage=2), reply
    reply = pile.read(200, 40)
    assert kinds(reply) == ["limit_reached", "stopped", "stage_cut_short"] + ["stage_skipped"] * 4
    assert [each["stage"] for each in reply["departures"][2:]] == [2, 5, 6, 7, 8]
    assert calls_for(reply, "release_load", stage=3)
    server.restart()


def run_the_largest_plan(server, client, entries):
    pile = start_test(client, new_test(*staircase(50, MONTH), MONTH))
    prompt = pile.get("/prompt")
    for mm in range(1, entries - 1):
        prompt = pile.read(prompt["target"]["pressure_bar"], mm)["prompt"]
    # No row is as deep as the latest reading, so this takes the whole record.
    assert pile.get("/report")["max_settlement_mm"] == entries - 2
    is_full = entries == MAX_ENTRIES
    assert prompt["is_stopped"] == is_full
    assert pile.read(100, 10_000)["prompt"]["phase"] == "unloading"
    if is_full:
        assert pile.read(0, 0, status=409)["error"] == "record_full"

    server.restart()
    assert count_entries(pile, "/record") == entries
    assert count_entries(pile, "/departures") >= 1
    assert pile.get("/report")["rows"][0]["is_cut_short"]
    pile.delete(status=204 if is_full else 409)


def reopen_after_many_readings(client, entries):
    """Reopens a stage at the last entry before a long record would stop the test."""
    pile = start_test(client, new_test(*staircase(50, 1), window=1))
    pile.read(100, 1)
    time.sleep(1.1)
    for _ in range(entries // 2 - 4):
        assert pile.read(100, 1)["prompt"]["target"]["stage"] == 2
    reply = pile.read(100, 9)
    assert kinds(reply) == ["stage_reopened"], reply
    assert pile.get("/report")["rows"] == []


def run_ten_cycles(client, entries):
    """Gives up nine of ten cycles in one test, and finishes all ten in another."""
    def start(size):
        loading, unloading = staircase(size, 1)
        further = [{"loading": loading, "unloading": unloading}] * 9
        return start_test(client, new_test(loading, unloading, window=1, further_cycles=further))

    departures = start(5).stop()["departures"]
    skipped = [each["stage"] for each in departures if each["kind"] == "stage_skipped"]
    assert skipped == [*range(2, 10), *range(11, 101)], skipped

    pile = start(1)
    for cycle in range(1, 11):
        for bar, mm in [(100, cycle + 5), (0, cycle)]:
            if (cycle, bar) == (10, 0):
                for _ in range(entries - 41):
                    pile.read(50, mm)
            pile.hold(bar, mm)

    report = pile.get("/report")
    assert report["phase"] == "finished" and count_entries(pile, "/record") == entries
    figures = [list(each.values()) for each in report["cycles"]]
    assert figures == [[n, 10_000, n + 5, n, 5, 1] for n in range(1, 11)], figures


def change_the_limit_at_every_entry(client, entries):
    pile = start_test(client, new_test(*staircase(50, MONTH), MONTH))
    pile.read(100, 1)
    for mm in range(entries - 2, 1, -1):
        assert pile.change_limit(mm)["prompt"]["stop_at_settlement_mm"] == mm
    assert kinds(pile.change_limit(1)).count("limit_reached") == 1
    if entries == MAX_ENTRIES:
        assert pile.change_limit(2, status=409)["error"] == "record_full"

    report = pile.get("/report")
    assert report["is_stopped"] and report["stop_at_settlement_mm"] == 1
    assert count_entries(pile, "/departures") == entries - 2


def outgrow_memory(server, client):
    """Saves far more readings and stored replies than memory could hold."""
    keyed = Client(client.token, sends_keys=True)
    piles = [start_test(keyed, new_test(*staircase(2, MONTH), 1)) for _ in range(10)]
    server.restart(STET_MEMORY=LITTLE_MEMORY)
    for pile in piles * 1_000:
        pile.read(5, 1)


def fill_memory(server):
    tokens = [join(name) for name in NAMES]
    server.restart(STET_MEMORY=LITTLE_MEMORY)
    fill_with_crews(tokens, new_test(*staircase(2, MONTH), 1), threads=1, sends_keys=True)


def stop_when_short_of_room(client, use_up_room):
    shapes = [(COMPASS, 2), (GAUGES, 2), (GAUGES, 50)]
    causes = ["settlement", "load", "by_hand"]
    senders = [client, Client(client.token, sends_keys=True)]
    cases = [
        (start_test(sender, new_test(*staircase(size, 1), 1, gauges)), cause)
        for (gauges, size), cause, sender in itertools.product(shapes, causes, senders)]
    use_up_room()

    for pile, cause in cases:
        if cause == "by_hand":
            pile.stop()
        else:
            bar, mm = (10_000, 1) if cause == "load" else (100, 10_000)
            pile.read(bar, mm)
        assert pile.get("/prompt")["phase"] == "unloading"
        pile.read(0, 1)

    time.sleep(1.1)
    for pile, _ in cases:
        assert pile.read(0, 1)["prompt"]["task"] == "done"
        pile.delete()


server = Server()
try:
    go_on_from_old_data(server)
    client = Client(join("ann"))
    follow_the_prompts(client)
    entries = MAX_ENTRIES if "--full" in sys.argv else 1_000
    run_the_largest_plan(server, client, entries)
    reopen_after_many_readings(client, entries)
    run_ten_cycles(client, entries)
    change_the_limit_at_every_entry(client, entries)
    stop_when_short_of_room(client, lambda: outgrow_memory(server, client))
    if "--full" in sys.argv:
        stop_when_short_of_room(client, lambda: fill_memory(server))
    server.process.terminate()
    assert server.process.wait(30) == 0, "the server didn't stop cleanly"
finally:
    server.kill()
