#!/usr/bin/env python3
"""Takes the built server through a short test in real time, the largest plan, and a full store.

With --full, that plan takes readings until its record is full.
"""
import http.client
import json
import os
import subprocess
import sys
import time
import uuid

GAUGES = [str(i) * 40 for i in range(8)]
MONTH = 2_592_000
MAX_ENTRIES = 10_000


class Server:
    def __init__(self):
        self.token = None
        self.sends_keys = False
        self.start()

    def start(self, **settings):
        self.process = subprocess.Popen(
            [os.environ["PROGRAM"]], env={**os.environ, **settings},
            stdout=subprocess.PIPE, stderr=subprocess.DEVNULL)
        assert self.process.stdout.readline(), "the server didn't start"
        self.connection = http.client.HTTPConnection("127.0.0.1", int(os.environ["PORT"]))

    def kill(self):
        self.process.kill()
        self.process.wait()

    def send(self, method, path, body):
        headers = {"content-type": "application/json"}
        if self.token:
            headers["authorization"] = "Bearer " + self.token
        if self.sends_keys:
            headers["idempotency-key"] = str(uuid.uuid4())
        self.connection.request(method, path, body and json.dumps(body), headers)
        reply = self.connection.getresponse()
        return reply.status, reply.read()

    def call(self, method, path, body=None, status=200):
        replied, text = self.send(method, path, body)
        assert replied == status, (method, path, replied, text)
        return json.loads(text) if text else None


def stages(loads, seconds):
    return [{"load_kn": load, "min_hold_seconds": seconds} for load in loads]


def start_test(server, loading, unloading, window, gauges=GAUGES):
    plan = {
        "gauges": gauges,
        "jack_kn_per_bar": 100,
        "loading": loading,
        "unloading": unloading,
        "readings": {"at_seconds": list(range(1, 101)), "then_every_seconds": 1, "grace_seconds": 0},
        "limits": {
            "settled_mm_per_hour": 0.25,
            "rate_window_seconds": window,
            "load_tolerance_kn": 100,
            "gauge_tolerance_mm": 1,
            "stop_at_settlement_mm": 10_000,
            "stop_at_load_kn": 1_000_000,
        },
    }
    path = "/tests/" + server.call("POST", "/tests", {"title": "t" * 200, "plan": plan}, 201)["id"]
    server.call("POST", path + "/start", {"dials_mm": dict.fromkeys(gauges, 0)})
    return path


def read(server, path, bar, mm, status=200, gauges=GAUGES):
    reading = {"pressure_bar": bar, "dials_mm": dict.fromkeys(gauges, mm)}
    return server.call("POST", path + "/readings", reading, status)


def count_entries(server, path):
    count, cursor = 0, ""
    while cursor is not None:
        page = server.call("GET", f"{path}?limit=1000&from={cursor}")
        count, cursor = count + len(page["entries"]), page["next"]
    return count


def follow_the_prompts(server):
    path = start_test(server, stages([1000, 2000], 1), stages([0], 1), window=1)
    prompt = server.call("GET", path + "/prompt")
    for mm in [1.5, 4.25, 1]:
        target = prompt["target"]
        read(server, path, target["pressure_bar"], mm)
        time.sleep(1.1)
        prompt = read(server, path, target["pressure_bar"], mm)["prompt"]
        assert prompt["target"] != target, prompt
    assert prompt["task"] == "done"
    assert server.call("GET", path + "/report")["rebound_mm"] == 3.25


def run_the_largest_plan(server, entries):
    loads = range(0, 510_000, 10_000)
    path = start_test(server, stages(loads[1:], MONTH), stages(loads[-2::-1], MONTH), MONTH)
    prompt = server.call("GET", path + "/prompt")
    for mm in range(1, entries - 1):
        prompt = read(server, path, prompt["target"]["pressure_bar"], mm)["prompt"]
    # No row is as deep as the latest reading, so this takes the whole record.
    assert server.call("GET", path + "/report")["max_settlement_mm"] == entries - 2
    is_full = entries == MAX_ENTRIES
    assert prompt["is_stopped"] == is_full
    assert read(server, path, 100, 10_000)["prompt"]["phase"] == "unloading"
    if is_full:
        assert read(server, path, 0, 0, status=409)["error"] == "record_full"

    server.kill()
    server.start()
    assert count_entries(server, path + "/record") == entries
    assert count_entries(server, path + "/departures") >= 1
    assert server.call("GET", path + "/report")["rows"][0]["is_cut_short"]
    server.call("DELETE", path, status=204 if is_full else 409)


def stop_when_short_of_room(server):
    compass = ["north", "east", "south", "west"]
    plan = (stages([1000, 2000], MONTH), stages([0], 1), 1)
    usual, large = start_test(server, *plan, compass), start_test(server, *plan)
    fillers = [start_test(server, *plan) for _ in range(10)]
    server.kill()
    server.start(STET_MEMORY="32M")

    # These readings and their stored replies are far more than that memory could hold.
    server.sends_keys = True
    off_target = {"pressure_bar": 5, "dials_mm": dict.fromkeys(GAUGES, 1)}
    for path in fillers * 1_000:
        server.send("POST", path + "/readings", off_target)

    assert read(server, usual, 10, 10_000, gauges=compass)["prompt"]["phase"] == "unloading"
    assert read(server, large, 10, 10_000)["prompt"]["phase"] == "unloading"
    assert server.call("POST", large + "/stop", {"reason": "it sank"})["prompt"]["is_stopped"]


server = Server()
try:
    login = {"name": "ann", "password": "a long password"}
    server.token = server.call("POST", "/join", login)["token"]
    follow_the_prompts(server)
    run_the_largest_plan(server, MAX_ENTRIES if "--full" in sys.argv else 1_000)
    stop_when_short_of_room(server)
    server.process.terminate()
    assert server.process.wait(30) == 0, "the server didn't stop cleanly"
finally:
    server.kill()
