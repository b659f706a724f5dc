"""What the scripts share: the built server, and plans and readings to send it."""
import copy
import http.client
import json
import os
import subprocess
import uuid

GAUGES = [str(i) * 40 for i in range(8)]
COMPASS = ["north", "east", "south", "west"]
MONTH = 2_592_000
MAX_ENTRIES = 10_000
PASSWORD = "a long password"


class Server:
    def __init__(self):
        self.token = None
        self.sends_keys = False
        self.start()

    def start(self, **settings):
        self.process = subprocess.Popen(
            [os.environ["PROGRAM"]], env={**os.environ, **settings},
            stdout=subprocess.PIPE, stderr=subprocess.DEVNULL)
        assert self.process.stdout.readline(), "the server didn't start"
        self.connect()

    def connect(self, address="127.0.0.1"):
        self.connection = http.client.HTTPConnection(
            "127.0.0.1", int(os.environ["PORT"]), source_address=(address, 0))

    def client(self, address="127.0.0.1"):
        """Another connection, for a thread of its own."""
        other = copy.copy(self)
        other.connect(address)
        return other

    def kill(self):
        self.process.kill()
        self.process.wait()

    def restart(self, **settings):
        self.kill()
        self.start(**settings)

    def join(self, name):
        return self.call("POST", "/join", {"name": name, "password": PASSWORD})["token"]

    def send(self, method, path, body):
        headers = {"content-type": "application/json"}
        if self.token:
            headers["authorization"] = "Bearer " + self.token
        if self.sends_keys:
            headers["idempotency-key"] = str(uuid.uuid4())
        self.connection.request(method, path, body and json.dumps(body), headers)
        reply = self.connection.getresponse()
        return reply.status, reply.read()

    def call(self, method, path, body=None, status=200):
        replied, text = self.send(method, path, body)
        assert replied == status, (method, path, replied, text)
        return json.loads(text) if text else None


def stages(loads, seconds):
    return [{"load_kn": load, "min_hold_seconds": seconds} for load in loads]


def staircase(size, seconds):
    loads = range(0, 10_000 * (size + 1), 10_000)
    return stages(loads[1:], seconds), stages(loads[-2::-1], seconds)


def new_test(loading, unloading, window, gauges, **more):
    plan = {
        "gauges": gauges,
        "jack_kn_per_bar": 100,
        "loading": loading,
        "unloading": unloading,
        **more,
        "readings": {"at_seconds": list(range(1, 101)), "then_every_seconds": 1, "grace_seconds": 0},
        "limits": {
            "settled_mm_per_hour": 0.25,
            "rate_window_seconds": window,
            "load_tolerance_kn": 100,
            "gauge_tolerance_mm": 1,
            "stop_at_settlement_mm": 10_000,
            "stop_at_load_kn": 1_000_000,
        },
    }
    return {"title": "t" * 200, "plan": plan}


def start_test(server, loading, unloading, window, gauges=GAUGES, **more):
    body = new_test(loading, unloading, window, gauges, **more)
    path = "/tests/" + server.call("POST", "/tests", body, 201)["id"]
    server.call("POST", path + "/start", {"dials_mm": dict.fromkeys(gauges, 0)})
    return path


def read(server, path, bar, mm, status=200, gauges=GAUGES):
    reading = {"pressure_bar": bar, "dials_mm": dict.fromkeys(gauges, mm)}
    return server.call("POST", path + "/readings", reading, status)


def kinds(reply):
    return [each["kind"] for each in reply["departures"]]
