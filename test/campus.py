#!/usr/bin/env python3
"""Runs two copies of the built server on one database, for a campus of 600 machines.

It makes up three years of real gas: machines leak, and gas goes missing from cylinders. Eight
technicians send in the jobs at once, out of order. The reports have to find exactly what was lost,
apart from a leak that's made up during a first fill.
"""
import json
import os
import random
import subprocess
import time
import urllib.error
import urllib.request
from concurrent.futures import ThreadPoolExecutor
from datetime import datetime, timedelta, timezone

BUILDINGS, MACHINES, CYLINDERS, VISITS = 40, 600, 60, 3_000
FULL_G, TARE_G, OPENING_G = 10_000, 8_000, 5_000_000
TOKEN = "a token that is only for this test"
PORTS = [int(os.environ["PORT"]), int(os.environ["PORT"]) + 1]
NOW = datetime.now(timezone.utc).replace(microsecond=0)


def send(method, path, body=None):
    request = urllib.request.Request(
        f"http://127.0.0.1:{random.choice(PORTS)}{path}",
        method=method,
        data=None if body is None else json.dumps(body).encode(),
        headers={"authorization": f"Bearer {TOKEN}", "content-type": "application/json"},
    )
    try:
        with urllib.request.urlopen(request, timeout=60) as reply:
            return reply.status, json.load(reply)
    except urllib.error.HTTPError as refusal:
        return refusal.code, json.load(refusal)


def call(method, path, body=None):
    status, reply = send(method, path, body)
    assert status in (200, 201), (method, path, body, status, reply)
    return reply


def wait_until_up(port):
    for _ in range(600):
        try:
            return urllib.request.urlopen(f"http://127.0.0.1:{port}/healthz", timeout=5).close()
        except OSError:
            time.sleep(0.1)
    raise SystemExit(f"the server on port {port} didn't start")


def add_machine(building, name, starts_empty=False):
    body = dict(building_id=building, name=name, gas="R-410A", full_charge_g=FULL_G)
    return call("POST", "/machines", dict(body, starts_empty=starts_empty))["id"]


def add_cylinder(serial, opening_g, fill_limit_g):
    body = dict(serial=serial, gas="R-410A", tare_g=TARE_G, fill_limit_g=fill_limit_g)
    body.update(opening_g=opening_g, opened_at="2000-01-01T00:00:00Z")
    return call("POST", "/cylinders", body)["id"]


class Campus:
    """What really happened, and the jobs that technicians wrote down."""

    def __init__(self, seed):
        self.rng = random.Random(seed)
        buildings = [call("POST", "/buildings", {"name": f"B{n}"})["id"] for n in range(BUILDINGS)]
        self.building_of, self.empty = {}, set()
        for n in range(MACHINES):
            building, starts_empty = buildings[n % BUILDINGS], n % 3 == 0
            machine = add_machine(building, f"M{n}", starts_empty)
            self.building_of[machine] = building
            if starts_empty:
                self.empty.add(machine)

        cylinders = [add_cylinder(f"C{n}", OPENING_G, 2 * OPENING_G) for n in range(CYLINDERS)]
        self.weight = dict.fromkeys(cylinders, OPENING_G)
        self.vanished = dict.fromkeys(cylinders, 0)
        self.leaked_last_year = dict.fromkeys(self.building_of, 0)
        self.first_fills = {}  # When each began, and the grams that have counted toward it.
        self.jobs = []

    def do_job(self, kind, machine, grams, at):
        cylinder = self.rng.choice(list(self.weight))
        missing = self.rng.choice([0] * 9 + [self.rng.randint(1, 300)])
        self.vanished[cylinder] += missing
        before = self.weight[cylinder] - missing
        self.weight[cylinder] = before + (grams if kind == "recover" else -grams)
        job = dict(kind=kind, machine_id=machine, cylinder_id=cylinder, done_at=at.isoformat())
        self.jobs.append(dict(job, before_g=before, after_g=self.weight[cylinder]))

    def visit(self, at):
        machine = self.rng.choice(list(self.building_of))
        if machine in self.empty:
            self.empty.remove(machine)
            # It may come charged from the factory, or need less or more than its nameplate says.
            needed = self.rng.choice([1_200, FULL_G - 300, FULL_G, FULL_G + 1_500])
            self.do_job("add", machine, needed // 2, at)
            self.do_job("add", machine, needed - needed // 2, at + timedelta(minutes=1))
            self.first_fills[machine] = (at, needed)
            return

        leaked = self.rng.randint(0, 700)
        taken_out = self.rng.choice([0, self.rng.randint(1, FULL_G - leaked)])
        if taken_out:
            self.do_job("recover", machine, taken_out, at)
        self.do_job("add", machine, taken_out + leaked, at + timedelta(minutes=1))
        unseen = self.taken_for_first_fill(machine, leaked, at + timedelta(minutes=1))
        if NOW - at < timedelta(days=365):
            self.leaked_last_year[machine] += leaked - unseen

    def taken_for_first_fill(self, machine, leaked, at):
        """A leak that's made up soon after a first fill began can't be told from it."""
        if machine not in self.first_fills:
            return 0
        began, filled = self.first_fills[machine]
        if at - began >= timedelta(days=30):
            return 0
        unseen = leaked if at - began < timedelta(hours=24) else min(leaked, max(FULL_G - filled, 0))
        self.first_fills[machine] = (began, filled + unseen)
        return unseen


def check_reports(campus):
    expected = dict.fromkeys(campus.building_of.values(), 0)
    for machine, leaked in campus.leaked_last_year.items():
        expected[campus.building_of[machine]] += leaked
    report = call("GET", "/reports/losses")
    assert {each["id"]: each["lost_g"] for each in report["buildings"]} == expected

    report = call("GET", "/reports/vanished?since=2000-01-01T00:00:00Z")
    found = {each["id"]: each["vanished_g"] for each in report["cylinders"]}
    assert found == {cylinder: grams for cylinder, grams in campus.vanished.items() if grams}
    assert report["appeared_g"] == 0
    for cylinder, weight in campus.weight.items():
        assert call("GET", f"/cylinders/{cylinder}/history")["balance"]["closing_g"] == weight


def check_cases(campus, limit_g):
    report = call("GET", "/reports/losses")
    machines = [machine for each in report["buildings"] for machine in each["machines"]]
    with_case = {machine["id"] for machine in machines if "open_case_id" in machine}
    over = {machine for machine, leaked in campus.leaked_last_year.items() if leaked > limit_g}
    assert over and over <= with_case, over - with_case


def check_racing_plans(campus, pool):
    cylinder = add_cylinder("small", TARE_G, 10_000)
    machines = list(campus.building_of)[:16]
    plans = [dict(cylinder_id=cylinder, machine_id=each, expected_g=3_000) for each in machines]
    statuses = sorted(pool.map(lambda plan: send("POST", "/plans", plan)[0], plans))
    assert statuses == [201] * 3 + [409] * 13, statuses


def check_campus():
    campus = Campus(seed=1)

    # A visit every 9 hours, and none within an hour of the start of the last year.
    for n in reversed(range(VISITS)):
        campus.visit(NOW - timedelta(hours=9 * n + 1))
    campus.rng.shuffle(campus.jobs)

    with ThreadPoolExecutor(8) as pool:
        list(pool.map(lambda job: call("POST", "/jobs", job), campus.jobs))
        check_racing_plans(campus, pool)

    check_reports(campus)
    check_cases(campus, limit_g=1_000)
    call("PUT", "/limit", {"percent": 2})
    check_cases(campus, limit_g=200)


def main():
    servers = [
        subprocess.Popen([os.environ["PROGRAM"]], env=dict(os.environ, PORT=str(port), ADMIN_TOKEN=TOKEN))
        for port in PORTS
    ]
    try:
        for port in PORTS:
            wait_until_up(port)
        check_campus()
    finally:
        for server in servers:
            server.terminate()
            server.wait()


if __name__ == "__main__":
    main()
