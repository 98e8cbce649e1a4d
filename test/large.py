#!/usr/bin/env python3
"""Runs the built program on a large warehouse, and drives every route that it prints.

The checks share no code with the program. An argument sets the number of racks along a side.
"""
import json
import os
import random
import re
import subprocess
import sys
from collections import defaultdict

SIDE = int(sys.argv[1]) if len(sys.argv) > 1 else 100
PITCH = 5000
HEADINGS = ["east", "north", "west", "south"]
MOVES = ["drive forward", "slide left", "drive backward", "slide right"]


def block(west, south, east, north):
    return {"west": west, "south": south, "east": east, "north": north}


def make_layout():
    """A grid of uneven racks. Each load fits fewer of the aisles and crossings than the last."""
    rng = random.Random(1)

    def crossing():
        return rng.randrange(1, SIDE) * PITCH, rng.randrange(1, SIDE) * PITCH

    racks = []
    for x in range(PITCH, SIDE * PITCH + 1, PITCH):
        for y in range(PITCH, SIDE * PITCH + 1, PITCH):
            west, south, east, north = (rng.randrange(550, 1300) for _ in range(4))
            racks.append(block(x + west, y + south, x + PITCH - east, y + PITCH - north))

    stations = []
    for number in range(200):
        x, y = crossing()
        stations.append({"name": f"s{number}", "x": x, "y": y, "heading": rng.choice(HEADINGS)})

    # The first proposal is sure to cut a station off, since it lies on one.
    spots = [(stations[0]["x"], stations[0]["y"])] + [crossing() for _ in range(3)]
    return {
        "floor": block(0, 0, (SIDE + 1) * PITCH, (SIDE + 1) * PITCH),
        "obstacles": racks,
        "start": {"x": 2500, "y": 2500, "heading": "east"},
        "stations": stations,
        "loads": [
            {"name": "empty", "front": 500, "back": 500, "left": 400, "right": 400},
            {"name": "pallet", "front": 1200, "back": 500, "left": 600, "right": 550},
            {"name": "pipes", "front": 1500, "back": 900, "left": 650, "right": 500},
        ],
        "proposals": [
            {"name": f"p{number}", "obstacles": [block(x - 600, y - 600, x + 600, y + 600)]}
            for number, (x, y) in enumerate(spots)
        ],
    }


def cells(west, south, east, north):
    for column in range(west // PITCH, east // PITCH + 1):
        for row in range(south // PITCH, north // PITCH + 1):
            yield column, row


class Floor:
    def __init__(self, layout):
        self.edges = layout["floor"]
        self.racks = defaultdict(list)
        self.proposed = []
        for rack in layout["obstacles"]:
            for cell in cells(**rack):
                self.racks[cell].append(rack)

    def near(self, *area):
        return [rack for cell in cells(*area) for rack in self.racks[cell]] + self.proposed

    def check_sweep(self, load, heading, ends):
        corners = [(load["front"], load["left"]), (-load["back"], -load["right"])]
        for _ in range(HEADINGS.index(heading)):
            corners = [(-dy, dx) for dx, dy in corners]
        xs = [x + dx for x, _ in ends for dx, _ in corners]
        ys = [y + dy for _, y in ends for _, dy in corners]
        west, south, east, north = min(xs), min(ys), max(xs), max(ys)
        assert self.edges["west"] < west and east < self.edges["east"]
        assert self.edges["south"] < south and north < self.edges["north"]
        for rack in self.near(west, south, east, north):
            assert (east < rack["west"] or rack["east"] < west
                    or north < rack["south"] or rack["north"] < south), (ends, rack)

    def check_turn(self, load, x, y):
        squared = max(load["front"], load["back"]) ** 2 + max(load["left"], load["right"]) ** 2
        for side, at in [("west", x), ("east", x), ("south", y), ("north", y)]:
            assert (self.edges[side] - at) ** 2 > squared
        for rack in self.near(x - PITCH, y - PITCH, x + PITCH, y + PITCH):
            dx = max(rack["west"] - x, x - rack["east"], 0)
            dy = max(rack["south"] - y, y - rack["north"], 0)
            assert dx * dx + dy * dy > squared, (x, y, rack)


def drive(floor, load, start, station, lines):
    x, y, heading = start["x"], start["y"], start["heading"]
    assert lines[0] == f"start at ({x}, {y}) facing {heading}"
    for line in lines[1:]:
        if line.startswith("turn to face "):
            floor.check_turn(load, x, y)
            heading = line.split()[-1]
            continue
        move, length, to = re.fullmatch(r"(\w+ \w+) (\d+) mm to (.*)", line).groups()
        dx, dy = [(1, 0), (0, 1), (-1, 0), (0, -1)][(HEADINGS.index(heading) + MOVES.index(move)) % 4]
        end = (x + dx * int(length), y + dy * int(length))
        assert to == str(end)
        floor.check_sweep(load, heading, [(x, y), end])
        x, y = end
    assert (x, y, heading) == (station["x"], station["y"], station["heading"])


def check_report(layout, report):
    """Returns how many routes it drove."""
    floor = Floor(layout)
    named = {item["name"]: item for kind in ["loads", "stations", "proposals"] for item in layout[kind]}
    route_count = 0
    for line, steps in re.findall(r"^ *(\S.*)\n((?: +(?:start|drive|slide|turn) .*\n)*)", report, re.M):
        title = line.split(":")[0].split()
        if title[0] == "Load":
            load = named[title[1]]
        elif title[0] == "Proposal":
            floor.proposed = named[title[1]]["obstacles"]
        elif title[0] == "All":
            floor.proposed = [each for proposal in layout["proposals"] for each in proposal["obstacles"]]
        elif " reachable" in line:
            drive(floor, load, layout["start"], named[title[0]], [step.strip() for step in steps.splitlines()])
            route_count += 1
    return route_count


layout = make_layout()
with open("large.json", "w") as file:
    json.dump(layout, file)
report = subprocess.run([os.environ["PROGRAM"], "large.json"], check=True, stdout=subprocess.PIPE, text=True).stdout
assert "Load empty: reaches 200 of 200 stations" in report
assert "    s0: cut off" in report and "by another route" in report
assert check_report(layout, report) > 200
