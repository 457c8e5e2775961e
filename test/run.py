#!/usr/bin/env python3
# Runs the built program, $PROGRAM, over a real socket: on the demo, a year of requests, and the largest inputs.
import collections
import csv
import datetime
import json
import os
import pathlib
import random
import subprocess
import sys

demo = pathlib.Path(__file__).resolve().parent.parent / "demo"
sys.dont_write_bytecode = True
sys.path.insert(0, str(demo))
from dam import Dam

dam = Dam(int(os.environ["PORT"]))
url = f"http://127.0.0.1:{dam.server_port}"
os.environ.update(SCHEDULER_URL=url, GAUGE_URL=url, SCHEDULER_TOKEN="placeholder-token")


def at(hour):
    return (datetime.datetime(2027, 3, 1) + datetime.timedelta(hours=hour)).strftime("%Y-%m-%dT%H:%M:%SZ")


def file(requests):
    command = [os.environ["PROGRAM"], "file", demo / "river.json", requests]
    return subprocess.run(command, input="yes\n", stdout=subprocess.PIPE, text=True, check=True, timeout=120).stdout


def hourly_flows(count):
    flows, flow = [], 10
    for hour in range(count):
        flow = dam.orders.get(at(hour), {"flow": flow})["flow"]
        flows.append(flow)
    return flows


assert "6  short" in file(demo / "requests.csv")
assert hourly_flows(20)[9:] == [10, 16, 15, 35, 45, 65, 45, 40, 40, 20, 10], hourly_flows(20)
assert "need no changes" in file(demo / "requests.csv")

random.seed(1)
demand = [10] * 9000
with open("year.csv", "w") as year:
    print("point,from,until,flow", file=year)
    for _ in range(3000):
        point, travel = random.choice([("mill", 2), ("orchards", 5)])
        start, length, flow = random.randrange(30, 8760), random.randint(1, 12), random.randint(1, 25)
        print(point, at(start), at(start + length), flow, sep=",", file=year)
        for hour in range(start - travel, start - travel + length):
            demand[hour] += flow

# Each hour needs its own demand, and whatever it takes to ramp to or from another's.
expected = [
    max(min(demand[other], 100) - 20 * abs(other - hour) for other in range(max(hour - 5, 0), hour + 6))
    for hour in range(8900)
]
expected[10] += 6
file("year.csv")
assert hourly_flows(8900) == expected
assert "need no changes" in file("year.csv")

# The slowest gate with no maximum settles the largest balance, beside the longest request.
dam.orders.clear()
pathlib.Path("longest.csv").write_text(f"point,from,until,flow\nmill,{at(12)},{at(9 + 366 * 24)},{10**10 - 10}\n")
for balance in [10**10, -(10**7)]:
    limits = {"minimum_flow": 10, "maximum_flow": 10**10, "max_hourly_change": 1}
    river = {"limits": limits, "travel_hours": {"mill": 2}, "accounts_from": at(9), "opening_balance": balance}
    pathlib.Path("largest.json").write_text(json.dumps(river))
    command = [os.environ["PROGRAM"], "plan", "largest.json", "longest.csv"]
    report = subprocess.run(command, stdout=subprocess.PIPE, text=True, check=True, timeout=120).stdout
    assert f"brought forward {balance} " in " ".join(report.split()) and "left owing 0 " in " ".join(report.split())

# The largest tolerance leaves the largest balance owing.
river.update(opening_balance=10**10, tolerance=10**10)
pathlib.Path("largest.json").write_text(json.dumps(river))
report = subprocess.run(command, stdout=subprocess.PIPE, text=True, check=True, timeout=120).stdout
assert f"corrections in this plan 0 left owing {10**10} " in " ".join(report.split())
del river["tolerance"]

# Thousands of year-long requests, of every priority, share too little water after an overrun.
wanted = [(random.randrange(20, 100), random.randrange(8600, 8700), random.randint(1, 10**6)) for _ in range(3000)]
rows = [f"mill,{at(start)},{at(end)},{flow},{1 + i % 99}\n" for i, (start, end, flow) in enumerate(wanted)]
pathlib.Path("ranked.csv").write_text("point,from,until,flow,priority\n" + "".join(rows))
river["limits"] = {"minimum_flow": 10, "maximum_flow": 10**9, "max_hourly_change": 10**9}
river["opening_balance"] = -(10**10)
pathlib.Path("ranked.json").write_text(json.dumps(river))


def run_ranked(name):
    command = [os.environ["PROGRAM"], name, "ranked.json", "ranked.csv"]
    return subprocess.run(command, input="yes\n", stdout=subprocess.PIPE, text=True, check=True, timeout=120).stdout


# What the report says that each goes short of is what its statement then has as not ordered.
short = collections.Counter()
for row in run_ranked("file").split("Who goes short")[1].split("\n\n")[0].splitlines()[2:]:
    short[row.split()[0]] += int(row.split()[4])
statement = list(csv.DictReader(run_ranked("deliveries").splitlines()))
assert len(statement) == len(wanted)
for row, (start, end, flow) in zip(statement, wanted):
    assert int(row["not_ordered"]) == short[row["line"]] == flow * (end - start) - int(row["to_come"]), row
    assert row["priority"] != "1" or row["not_ordered"] == "0", row

# Ten years of readings are all bad, apart from the very first, which is still warned of.
dam.orders.clear()
first = -87_600
dam.readings = {at(hour): [211, -1, 4.5, None, "ERR", 10**10 + 1][hour % 6] for hour in range(first, 9)}
dam.readings[at(first)] = 31
river = {**json.loads((demo / "river.json").read_text()), "accounts_from": at(first)}
pathlib.Path("decade.json").write_text(json.dumps(river))
command = [os.environ["PROGRAM"], "plan", "decade.json", demo / "requests.csv"]
report = subprocess.run(command, stdout=subprocess.PIPE, text=True, check=True, timeout=120).stdout
assert f"{at(first + 1)}  {at(9)}  {10 * (8 - first)}  bad reading, taken as released" in report
assert f"Owed at {at(9)}: -21\n" in report
assert report.endswith(f"The gauge read 31 for {at(first)}, but 10 was ordered.\n")
