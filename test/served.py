"""Helpers for the scripts that run the built server."""
import datetime
import json
import os
import subprocess
import time
import urllib.error
import urllib.request

ADMIN = "the-admin-token-for-this-script"
DAYS = [str(datetime.date(2100, 1, 1) + datetime.timedelta(n)) for n in range(50)]
slowest = {}


def call(method, path, body=None, token=ADMIN, status=None):
    request = urllib.request.Request(
        os.environ["URL"] + path,
        data=None if body is None else json.dumps(body).encode(),
        method=method,
        headers={"Authorization": f"Bearer {token}", "Content-Type": "application/json"},
    )
    began = time.monotonic()
    try:
        reply = urllib.request.urlopen(request, timeout=60)
    except urllib.error.HTTPError as refusal:
        reply = refusal
    text = reply.read()
    route = method + " " + "/".join(":id" if p.isdigit() else p for p in path.split("/"))
    slowest[route] = max(slowest.get(route, 0), time.monotonic() - began)
    expected = status or (201 if method == "POST" else 200)
    assert reply.status == expected, (method, path, reply.status, text[:300])
    return json.loads(text) if text else None


def plan_of(names):
    return {"dates": DAYS, "destinations": names, "transportation": names, "activities": names}


def correct_all(trip, plan, new_names):
    """Corrects each name in a plan, in every kind, and returns the new plan."""
    for kind in ["destinations", "transportation", "activities"]:
        for old, new in zip(plan[kind], new_names):
            correction = {"kind": kind, "from": old, "to": new}
            plan = call("POST", f"/trips/{trip}/corrections", correction, status=200)["plan"]
    return plan


class Server:
    """Runs the server for a `with` block, and then prints how long each route took."""

    def __enter__(self):
        self.start()
        return self

    def __exit__(self, *_):
        self.kill()
        for route, seconds in slowest.items():
            print(f"{seconds:6.2f} s at most for {route}")

    def start(self):
        with open("server.log", "a") as log:
            self.process = subprocess.Popen(
                [os.environ["PROGRAM"]], env={**os.environ, "ADMIN_TOKEN": ADMIN}, stderr=log
            )
        for _ in range(300):
            try:
                call("GET", "/accounts")
                return
            except urllib.error.URLError:
                time.sleep(0.1)
        self.kill()
        raise SystemExit("the server didn't start: " + open("server.log").read())

    def kill(self):
        self.process.kill()
        self.process.wait()
