#!/usr/bin/env python3
# Runs the built program, $PROGRAM, over a real socket: on the demo, a year of requests, and the largest inputs.
import collections
import csv
import datetime
import json
import os
import pathlib
import random
import subprocess
import sys
import tempfile
import textwrap
import unittest

DEMO = pathlib.Path(__file__).resolve().parent.parent / "demo"
DEMO_RIVER = json.loads((DEMO / "river.json").read_text())
DEMO_REQUESTS = (DEMO / "requests.csv").read_text()
MAX_UNITS = 10**10

sys.dont_write_bytecode = True
sys.path.insert(0, str(DEMO))
from dam import Dam


def at(hour):
    """Counts from midnight on 2027-03-01. The dam's clock stands at at(9)."""
    return (datetime.datetime(2027, 3, 1) + datetime.timedelta(hours=hour)).strftime("%Y-%m-%dT%H:%M:%SZ")


def requests_file(wanted, header="point,from,until,flow"):
    rows = [",".join([point, at(start), at(end), *map(str, rest)]) for point, start, end, *rest in wanted]
    return "\n".join([header, *rows]) + "\n"


def large_river(maximum_flow, max_hourly_change, **more):
    limits = {"minimum_flow": 10, "maximum_flow": maximum_flow, "max_hourly_change": max_hourly_change}
    return {"limits": limits, "travel_hours": {"mill": 2}, "accounts_from": at(9), **more}


class BuiltProgram(unittest.TestCase):
    def setUp(self):
        self.dam = Dam(int(os.environ["PORT"]))
        self.addCleanup(self.dam.server_close)
        self.addCleanup(self.dam.shutdown)

    def reservoir(self, command, river, requests):
        """Runs a command that has to succeed, approves any plan, and returns what it printed."""
        url = f"http://127.0.0.1:{self.dam.server_port}"
        with tempfile.TemporaryDirectory() as folder:
            river_path, requests_path = pathlib.Path(folder, "river.json"), pathlib.Path(folder, "requests.csv")
            river_path.write_text(json.dumps(river))
            requests_path.write_text(requests)
            return subprocess.check_output(
                [os.environ["PROGRAM"], command, river_path, requests_path],
                env={**os.environ, "SCHEDULER_URL": url, "GAUGE_URL": url, "SCHEDULER_TOKEN": "placeholder-token"},
                input="yes\n",
                text=True,
                timeout=120,
            )

    def hourly_flows(self, count):
        flows, flow = [], 10
        for hour in range(count):
            flow = self.dam.orders.get(at(hour), {"flow": flow})["flow"]
            flows.append(flow)
        return flows

    def plan_the_longest_request(self, **accounts):
        """Plans for the slowest gate with no maximum, and returns the report with one space between words."""
        river = large_river(MAX_UNITS, max_hourly_change=1, **accounts)
        requests = requests_file([("mill", 12, 9 + 366 * 24, MAX_UNITS - 10)])
        return " ".join(self.reservoir("plan", river, requests).split())

    def test_the_demo_is_filed_once(self):
        self.assertIn("6  short", self.reservoir("file", DEMO_RIVER, DEMO_REQUESTS))
        self.assertEqual(self.hourly_flows(20)[9:], [10, 16, 15, 35, 45, 65, 45, 40, 40, 20, 10])
        self.assertIn("need no changes", self.reservoir("file", DEMO_RIVER, DEMO_REQUESTS))

    def test_the_readme_shows_the_demo_as_it_runs(self):
        readme = (DEMO.parent / "README.md").read_text()
        report, prompt, outcome = self.reservoir("file", DEMO_RIVER, DEMO_REQUESTS).partition("Type yes to approve:")
        for shown in [(DEMO / "river.json").read_text(), DEMO_REQUESTS, report + prompt]:
            self.assertIn(textwrap.indent(shown, "    "), readme)
        self.assertIn(f'it says "{outcome.strip()}"', readme)

    def test_a_year_of_requests_gets_just_the_flows_that_it_needs(self):
        rng, wanted, demand = random.Random(1), [], [10] * 9000
        for _ in range(3000):
            point, travel = rng.choice([("mill", 2), ("orchards", 5)])
            start, length, flow = rng.randrange(30, 8760), rng.randint(1, 12), rng.randint(1, 25)
            wanted.append((point, start, start + length, flow))
            for hour in range(start - travel, start - travel + length):
                demand[hour] += flow

        # Each hour needs its own demand, and whatever it takes to ramp to or from another's.
        expected = [
            max(min(demand[other], 100) - 20 * abs(other - hour) for other in range(max(hour - 5, 0), hour + 6))
            for hour in range(8900)
        ]
        expected[10] += 6  # The dam's shortfall is made up at once.

        # The year's plan has to cancel the demo's orders, but keep their correction.
        self.reservoir("file", DEMO_RIVER, DEMO_REQUESTS)
        self.reservoir("file", DEMO_RIVER, requests_file(wanted))
        self.assertEqual(self.hourly_flows(8900), expected)
        self.assertIn("need no changes", self.reservoir("file", DEMO_RIVER, requests_file(wanted)))

    def test_the_slowest_gate_settles_the_largest_balance(self):
        for balance in [MAX_UNITS, -(10**7)]:
            report = self.plan_the_longest_request(opening_balance=balance)
            self.assertIn(f"brought forward {balance} ", report)
            self.assertIn("left owing 0 ", report)

    def test_the_largest_tolerance_leaves_the_largest_balance_owing(self):
        report = self.plan_the_longest_request(opening_balance=MAX_UNITS, tolerance=MAX_UNITS)
        self.assertIn(f"corrections in this plan 0 left owing {MAX_UNITS} ", report)

    def test_thousands_of_long_requests_of_every_priority_share_too_little_water(self):
        rng = random.Random(1)
        wanted = [
            ("mill", rng.randrange(20, 100), rng.randrange(8600, 8700), rng.randint(1, 10**6), 1 + i % 99)
            for i in range(3000)
        ]
        river = large_river(10**9, max_hourly_change=10**9, opening_balance=-MAX_UNITS)
        requests = requests_file(wanted, header="point,from,until,flow,priority")

        report, short = self.reservoir("file", river, requests), collections.Counter()
        for row in report.split("Who goes short")[1].split("\n\n")[0].splitlines()[2:]:
            short[row.split()[0]] += int(row.split()[4])

        # What the report says that each goes short of is what its statement then has as not ordered.
        statement = list(csv.DictReader(self.reservoir("deliveries", river, requests).splitlines()))
        self.assertEqual(len(statement), len(wanted))
        for row, (_, start, end, flow, priority) in zip(statement, wanted):
            not_ordered = int(row["not_ordered"])
            self.assertEqual(not_ordered, short[row["line"]], row)
            self.assertEqual(not_ordered, flow * (end - start) - int(row["to_come"]), row)
            if priority == 1:
                self.assertEqual(not_ordered, 0, row)

    def test_one_good_reading_is_warned_of_after_ten_years_of_bad_ones(self):
        first, bad_values = -87_600, [211, -1, 4.5, None, "ERR", MAX_UNITS + 1]
        self.dam.readings = {at(hour): bad_values[hour % 6] for hour in range(first, 9)}
        self.dam.readings[at(first)] = 31

        report = self.reservoir("plan", {**DEMO_RIVER, "accounts_from": at(first)}, DEMO_REQUESTS)
        self.assertIn(f"{at(first + 1)}  {at(9)}  {10 * (8 - first)}  bad reading, taken as released", report)
        self.assertIn(f"Owed at {at(9)}: -21\n", report)
        self.assertTrue(report.endswith(f"The gauge read 31 for {at(first)}, but 10 was ordered.\n"), report)


if __name__ == "__main__":
    unittest.main()
