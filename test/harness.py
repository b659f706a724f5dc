"""What the scripts share: the built server, its clients, and the tests that they run on it."""
import http.client
import json
import os
import select
import subprocess
import time
import uuid
from concurrent.futures import ThreadPoolExecutor

GAUGES = [str(i) * 40 for i in range(8)]
COMPASS = ["north", "east", "south", "west"]
NAMES = [f"{i:060}" for i in range(50)]  # enough for a full crew
MONTH = 2_592_000
MAX_ENTRIES = 10_000
PASSWORD = "a long password"
LONGEST_REASON = "x" * 500


class Server:
    """The built program's process. Its settings are environment variables."""

    def __init__(self):
        self.start()

    def start(self, **settings):
        self.process = subprocess.Popen(
            [os.environ["PROGRAM"]], env={**os.environ, **settings},
            stdout=subprocess.PIPE, stderr=subprocess.DEVNULL)
        assert self.process.stdout.readline(), "the server didn't start"

    def kill(self):
        self.process.kill()
        self.process.wait()

    def restart(self, **settings):
        self.kill()
        self.start(**settings)


class Client:
    """One connection to the server, so each thread needs its own."""

    def __init__(self, token=None, sends_keys=False, address="127.0.0.1"):
        self.token = token
        self.sends_keys = sends_keys
        self.connection = http.client.HTTPConnection(
            "127.0.0.1", int(os.environ["PORT"]), source_address=(address, 0))

    def send(self, method, path, body=None):
        # An idle connection is only readable if the server has closed it, as in a restart. The
        # request then opens another.
        if self.connection.sock and select.select([self.connection.sock], [], [], 0)[0]:
            self.connection.close()

        headers = {"content-type": "application/json"}
        if self.token:
            headers["authorization"] = "Bearer " + self.token
        if self.sends_keys:
            headers["idempotency-key"] = str(uuid.uuid4())
        self.connection.request(method, path, body and json.dumps(body), headers)
        reply = self.connection.getresponse()
        return reply.status, reply.read()

    def call(self, method, path, body=None, status=200):
        replied, text = self.send(method, path, body)
        assert replied == status, (method, path, replied, text)
        return json.loads(text) if text else None


def join(name):
    return Client().call("POST", "/join", {"name": name, "password": PASSWORD})["token"]


def log_in(name):
    return Client().call("POST", "/login", {"name": name, "password": PASSWORD})["token"]


class Pile:
    """One pile's test, as one client uses it."""

    def __init__(self, client, path, gauges):
        self.client, self.path, self.gauges = client, path, gauges

    def with_keys(self):
        """The same test, on a connection of its own that sends idempotency keys."""
        return Pile(Client(self.client.token, sends_keys=True), self.path, self.gauges)

    def get(self, route=""):
        return self.client.call("GET", self.path + route)

    def post(self, route, body, status=200):
        return self.client.call("POST", self.path + route, body, status)

    def delete(self, status=204):
        self.client.call("DELETE", self.path, status=status)

    def read(self, bar, mm, status=200):
        reading = {"pressure_bar": bar, "dials_mm": dict.fromkeys(self.gauges, mm)}
        return self.post("/readings", reading, status)

    def hold(self, bar, mm):
        """Completes a stage whose minimum hold is a second."""
        self.read(bar, mm)
        time.sleep(1.1)
        return self.read(bar, mm)

    def stop(self):
        return self.post("/stop", {"reason": LONGEST_REASON})

    def change_limit(self, mm, status=200):
        change = {"stop_at_settlement_mm": mm, "reason": LONGEST_REASON}
        return self.post("/settlement-limit", change, status)


def plan_test(client, body):
    path = "/tests/" + client.call("POST", "/tests", body, 201)["id"]
    return Pile(client, path, body["plan"]["gauges"])


def start_test(client, body):
    pile = plan_test(client, body)
    pile.post("/start", {"dials_mm": dict.fromkeys(pile.gauges, 0)})
    return pile


def kinds(reply):
    return [each["kind"] for each in reply["departures"]]


def calls_for(reply, task, **target):
    """Whether the reply's prompt has this task, and its target has these figures."""
    prompt = reply["prompt"]
    return prompt["task"] == task and target.items() <= prompt["target"].items()


def stages(loads, seconds):
    return [{"load_kn": load, "min_hold_seconds": seconds} for load in loads]


def staircase(size, seconds):
    loads = range(0, 10_000 * (size + 1), 10_000)
    return stages(loads[1:], seconds), stages(loads[-2::-1], seconds)


def new_test(loading, unloading, window, gauges=GAUGES, **more):
    plan = {
        "gauges": gauges,
        "jack_kn_per_bar": 100,
        "loading": loading,
        "unloading": unloading,
        **more,
        "readings": {"at_seconds": list(range(1, 101)), "then_every_seconds": 1, "grace_seconds": 0},
        "limits": {
            "settled_mm_per_hour": 0.25,
            "rate_window_seconds": window,
            "load_tolerance_kn": 100,
            "gauge_tolerance_mm": 1,
            "stop_at_settlement_mm": 10_000,
            "stop_at_load_kn": 1_000_000,
        },
    }
    return {"title": "t" * 200, "plan": plan}


def at_once(work, items):
    with ThreadPoolExecutor(len(items)) as pool:
        return list(pool.map(work, items))


def fill_with_crews(tokens, body, threads, sends_keys=False):
    """Has the members in NAMES, whose tokens these are, plan tests with full crews until there's no
    room for another test."""
    def fill(engineers):
        for engineer in engineers * 200:
            status, text = engineer.send("POST", "/tests", body)
            if status != 201:
                break
            path = f"/tests/{json.loads(text)['id']}/crew"
            seated = {engineer.send("POST", path, {"name": name})[0] for name in NAMES}
            assert seated <= {204, 507}, seated
        assert status == 507, (status, text)

    clients = [Client(token, sends_keys) for token in tokens]
    at_once(fill, [clients[i::threads] for i in range(threads)])
