#!/usr/bin/env python3
"""Runs the built program on a large warehouse, and checks every line that it prints.

It drives each route, and floods the floor from each station that's said to have none.
The checks share no code with the program. An argument sets the number of racks along a side.
"""
import functools
import json
import math
import os
import random
import re
import subprocess
import sys
from bisect import bisect
from collections import defaultdict, deque

SIDE = int(sys.argv[1]) if len(sys.argv) > 1 else 100
PITCH = 5000
WIDTH = (SIDE + 1) * PITCH
HEADINGS = ["east", "north", "west", "south"]
SIDES = ["west", "south", "east", "north"]
MOVES = ["drive forward", "slide left", "drive backward", "slide right"]
FORWARD = [(1, 0), (0, 1), (-1, 0), (0, -1)]


def block(west, south, east, north):
    return {"west": west, "south": south, "east": east, "north": north}


def square(x, y, half):
    return block(x - half, y - half, x + half, y + half)


def station_at(name, x, y, heading):
    return {"name": name, "x": x, "y": y, "heading": heading}


def dock_at(name, x, y, heading):
    """A station with the largest allowance for stopping short."""
    return {**station_at(name, x, y, heading), "stop_short": 10**9}


def crossing(rng):
    return rng.randrange(1, SIDE) * PITCH, rng.randrange(1, SIDE) * PITCH


def uneven_racks(rng):
    for x in range(PITCH, WIDTH, PITCH):
        for y in range(PITCH, WIDTH, PITCH):
            west, south, east, north = (rng.randrange(550, 1300) for _ in range(4))
            yield block(x + west, y + south, x + PITCH - east, y + PITCH - north)


def bars_around(x, y):
    """Closes the four aisles that lead to a crossing, and leaves room for a load inside."""
    for side in [-PITCH // 2, PITCH // 2]:
        yield block(x + side, y - 1300, x + side, y + 1300)
        yield block(x - 1300, y + side, x + 1300, y + side)


def buried_docks(rng):
    """No allowance helps these, which are in a rack, or 100 km past the end of an aisle."""
    for number in range(60):
        (x, y), quarters = crossing(rng), rng.randrange(4)
        dx, dy = FORWARD[quarters]
        x, y = (x + PITCH // 2, y + PITCH // 2) if number % 2 else (x + dx * 10**8, y + dy * 10**8)
        yield dock_at(f"d{number}", x, y, HEADINGS[quarters])


def docks_on_walls(rng):
    """These face the wall at an aisle's end, so they can be reached by stopping short."""
    for number in range(30):
        (x, y), heading = crossing(rng), rng.choice(HEADINGS)
        x, y = {"east": (WIDTH, y), "north": (x, WIDTH), "west": (0, y), "south": (x, 0)}[heading]
        yield dock_at(f"w{number}", x, y, heading)


def docks_on_faces(obstacles):
    """These are on each obstacle's west face, so they can be reached by stopping short."""
    for number, obstacle in enumerate(obstacles):
        yield dock_at(f"f{number}", obstacle["west"], (obstacle["south"] + obstacle["north"]) // 2, "east")


def make_layout():
    """A grid of racks, with stations and proposals that are placed to give each kind of line."""
    rng = random.Random(1)
    racks = list(uneven_racks(rng))
    stations = [station_at(f"s{number}", *crossing(rng), rng.choice(HEADINGS)) for number in range(200)]

    # The proposals are sure to harm three stations. A crate lies on one, and bars shut the next in.
    # A post is near enough to the third to keep a load from turning, but not from standing there.
    covered, barred, cramped = stations[:3]
    crates = [square(covered["x"], covered["y"], 600)] + [square(*crossing(rng), 600) for _ in range(3)]
    bars = list(bars_around(barred["x"], barred["y"]))
    post = square(cramped["x"] + 450, cramped["y"] + 450, 0)
    proposals = [
        {"name": f"p{number}", "obstacles": [crate] + others}
        for number, (crate, others) in enumerate(zip(crates, [bars, [post], [], []]))
    ]

    docks = [
        *buried_docks(rng),
        # Stopping short doesn't get the robot past a crate or a bar, so these are cut off too.
        *(dock_at(station["name"] + " or before", *pose_at(station)) for station in [covered, barred]),
        *docks_on_walls(rng),
        *docks_on_faces(rng.sample(racks, 30) + crates),
    ]

    # Each load fits fewer of the aisles and crossings than the last, and has a twin that can't slide.
    loads = [
        {"name": "empty", "front": 500, "back": 500, "left": 400, "right": 400},
        {"name": "pallet", "front": 1200, "back": 500, "left": 600, "right": 550},
        {"name": "pipes", "front": 1500, "back": 900, "left": 650, "right": 500},
    ]
    twins = [{**load, "name": load["name"] + " on wheels", "slides": False} for load in loads]

    return {
        "floor": block(0, 0, WIDTH, WIDTH),
        "obstacles": racks,
        "start": {"x": 2500, "y": 2500, "heading": "east"},
        "stations": stations + docks,
        "loads": loads + twins,
        "proposals": proposals,
    }


def cells(west, south, east, north):
    for column in range(west // PITCH, east // PITCH + 1):
        for row in range(south // PITCH, north // PITCH + 1):
            yield column, row


def meets(a, b):
    return a[0] <= b[2] and b[0] <= a[2] and a[1] <= b[3] and b[1] <= a[3]


def gaps(first, last, covers):
    for low, high in sorted(covers) + [(last + 1, last + 1)]:
        if first <= min(low - 1, last):
            yield first, min(low - 1, last)
        first = max(first, high + 1)


class Robot:
    """Where one load can stand, move and turn, with some proposed obstacles in place.

    A pose is (x, y, heading), and a rectangle is (west, south, east, north).
    """

    def __init__(self, layout, load, proposed):
        self.slides = slides(load)
        self.start = pose_at(layout["start"])
        self.floor = tuple(layout["floor"][side] for side in SIDES)
        self.racks = defaultdict(list)
        for rack in layout["obstacles"] + proposed:
            for cell in cells(**rack):
                self.racks[cell].append(tuple(rack[side] for side in SIDES))

        self.squared = max(load["front"], load["back"]) ** 2 + max(load["left"], load["right"]) ** 2
        self.outlines = {}
        west, south, east, north = -load["back"], -load["right"], load["front"], load["left"]
        for heading in HEADINGS:
            self.outlines[heading] = (west, south, east, north)
            west, south, east, north = -north, west, -south, east

    def near(self, west, south, east, north):
        """The walls, and every rack that the robot could touch with its pivot in this area."""
        reach = math.isqrt(self.squared)
        area = (west - reach, south - reach, east + reach, north + reach)
        west, south, east, north = self.floor
        walls = [(west, south, west, north), (west, south, east, south),
                 (east, south, east, north), (west, north, east, north)]
        return {rack for cell in cells(*area) for rack in self.racks[cell]}.union(walls)

    def forbidden(self, heading, area):
        west, south, east, north = self.outlines[heading]
        return [(w - east, s - north, e - west, n - south) for w, s, e, n in self.near(*area)]

    def can_move(self, heading, x, y, to_x, to_y):
        path = (min(x, to_x), min(y, to_y), max(x, to_x), max(y, to_y))
        return meets(path, self.floor) and not any(meets(path, area) for area in self.forbidden(heading, path))

    def fits(self, x, y, heading):
        return self.can_move(heading, x, y, x, y)

    def stops(self, station):
        """The nearest stop in each run of allowed points where the robot fits, nearest first.

        The robot can drive along a run, so it gets to all of its points or to none.
        """
        x, y, heading = pose_at(station)
        (dx, dy), allowed = FORWARD[HEADINGS.index(heading)], station.get("stop_short", 0)

        def behind(west, south, east, north):
            ends = [(x - west) * dx + (y - south) * dy, (x - east) * dx + (y - north) * dy]
            return min(ends), max(ends)

        def line(first, last):
            a, b = (x - dx * first, y - dy * first), (x - dx * last, y - dy * last)
            return *min(a, b), *max(a, b)

        if meets(line(0, allowed), self.floor):
            first, last = behind(*self.floor)
            first, last = max(first, 0), min(last, allowed)
            path = line(first, last)

            # The stops end before the first thing that's on the line, other than at the station.
            for near, far in [behind(*rack) for rack in self.near(*path) if meets(path, rack)]:
                if far > 0:
                    last = min(last, max(near - 1, 0))

            blocked = [behind(*area) for area in self.forbidden(heading, path) if meets(path, area)]
            for short, _ in gaps(first, last, blocked):
                yield short, {"x": x - dx * short, "y": y - dy * short, "heading": heading}

    def circle_touches(self, x, y, rack):
        west, south, east, north = rack
        return max(west - x, x - east, 0) ** 2 + max(south - y, y - north, 0) ** 2 <= self.squared

    def can_turn(self, x, y):
        return not any(self.circle_touches(x, y, rack) for rack in self.near(x, y, x, y))

    def can_drive(self, route):
        return self.fits(*route[0]) and all(
            self.can_move(heading, x, y, to_x, to_y) if heading == to_heading else self.can_turn(x, y)
            for (x, y, heading), (to_x, to_y, to_heading) in zip(route, route[1:]))

    def check_driven(self, route):
        """The rules for a route without sliding, to a station that asks for a heading."""
        steps = list(zip(route, route[1:]))
        kinds = [before[2] == after[2] for before, after in steps]
        assert all(a != b for a, b in zip(kinds, kinds[1:])), route
        for (x, y, heading), (to_x, to_y, _) in steps[1:-1]:
            quarters = HEADINGS.index(heading)
            if [to_x - x, to_y - y, x - to_x, y - to_y][quarters] < 0:
                assert not self.can_move(HEADINGS[quarters - 2], x, y, to_x, to_y), route


class Flood:
    """Tells whether a stop has no route.

    Every move can be undone, so it floods from the stop, whose pocket is small, and looks for the start.
    """

    def __init__(self, robot):
        self.robot = robot

    def is_shut_off(self, stop):
        pose = pose_at(stop)
        return not (self.robot.fits(*self.robot.start) and self.robot.fits(*pose) and self.finds_start(pose))


class SlidingFlood(Flood):
    """Floods a patch at a time, for a robot that can slide."""

    @functools.lru_cache(maxsize=None)
    def cuts(self, column, row, heading):
        """The x and the y of each line in a cell where the robot may begin or cease to fit."""
        west, south = column * PITCH, row * PITCH
        areas = self.robot.forbidden(heading, (west, south, west + PITCH - 1, south + PITCH - 1))
        return (sorted([west, west + PITCH] + [cut for w, _, e, _ in areas for cut in (w, e + 1)]),
                sorted([south, south + PITCH] + [cut for _, s, _, n in areas for cut in (s, n + 1)]))

    def patch_at(self, x, y, heading):
        """A rectangle around the point, where the robot fits either everywhere or nowhere."""
        xs, ys = self.cuts(x // PITCH, y // PITCH, heading)
        i, j = bisect(xs, x), bisect(ys, y)
        return xs[i - 1], ys[j - 1], xs[i] - 1, ys[j] - 1

    def neighbors(self, patch, heading):
        """A pose in each patch that shares an edge with this one."""
        west, south, east, north = patch
        for x in [west - 1, east + 1]:
            y = south
            while y <= north:
                yield x, y, heading
                y = self.patch_at(x, y, heading)[3] + 1
        for y in [south - 1, north + 1]:
            x = west
            while x <= east:
                yield x, y, heading
                x = self.patch_at(x, y, heading)[2] + 1

    def turning_spots(self, patch):
        """The south end of each run of places to turn, in every millimeter-wide column."""
        west, south, east, north = patch
        racks = self.robot.near(*patch)

        # What one rack blocks is convex, so the corners often settle it.
        for rack in racks:
            if all(self.robot.circle_touches(x, y, rack) for x in (west, east) for y in (south, north)):
                return

        for x in range(west, east + 1):
            blocked = []
            for w, s, e, n in racks:
                spare = self.robot.squared - max(w - x, x - e, 0) ** 2
                if spare >= 0:
                    blocked.append((s - math.isqrt(spare), n + math.isqrt(spare)))
            for y in [south] + [high + 1 for _, high in blocked if south <= high < north]:
                if not any(low <= y <= high for low, high in blocked):
                    yield x, y

    def finds_start(self, pose):
        start_x, start_y, start_heading = self.robot.start
        pending, seen = deque([pose]), set()
        while pending:
            x, y, heading = pending.popleft()
            patch = self.patch_at(x, y, heading)
            if (patch, heading) in seen or not self.robot.fits(x, y, heading):
                continue
            seen.add((patch, heading))
            assert len(seen) < 5000, f"{pose} is open to much of the floor"
            if heading == start_heading and meets(patch, (start_x, start_y, start_x, start_y)):
                return True
            pending.extend(self.neighbors(patch, heading))
            pending.extend((*spot, other) for spot in self.turning_spots(patch) for other in HEADINGS)
        return False


def axis_of(heading):
    return "x" if heading in ("east", "west") else "y"


def along(heading, rect):
    """The rectangle's low and high ends, on the axis that the robot drives along."""
    west, south, east, north = rect
    return (west, east) if axis_of(heading) == "x" else (south, north)


def across(heading, rect):
    """The rectangle's low and high ends, on the other axis."""
    west, south, east, north = rect
    return (south, north) if axis_of(heading) == "x" else (west, east)


def lane_rect(heading, line, first, last):
    return (first, line, last, line) if axis_of(heading) == "x" else (line, first, line, last)


def lane_pose(x, y, heading):
    return (heading, y, x) if axis_of(heading) == "x" else (heading, x, y)


class DrivingFlood(Flood):
    """Floods a lane at a time, for a robot that can't slide, and turns at every millimeter that allows it.

    Here a pose is a heading, a line and a place. If the robot faces east or west, its line is its y,
    and its place on that line is its x. Otherwise they're the other way around. A lane is all the
    places, from first to last, that it can drive to without turning.
    """

    def __init__(self, robot):
        super().__init__(robot)

        # What earlier floods went through didn't lead to the start, so later ones skip it.
        self.flooded = defaultdict(list)  # The lanes, by heading and line.
        self.turned = defaultdict(list)  # The runs of places to turn, by axis and line.

    def finds_start(self, pose):
        start_heading, start_line, start_place = lane_pose(*self.robot.start)
        pending = deque([[lane_pose(*pose)]])
        while pending:
            for heading, line, place in pending.popleft():
                known = self.flooded[heading, line]
                if any(first <= place <= last for first, last in known):
                    continue
                first, last = self.lane_at(heading, line, place)
                if (heading, line) == (start_heading, start_line) and first <= start_place <= last:
                    # This flood's lanes do lead to the start, so the next one mustn't skip them.
                    self.flooded.clear()
                    self.turned.clear()
                    return True
                known.append((first, last))
                pending.append(self.turns_from(heading, line, first, last))
        return False

    def lane_at(self, heading, line, place):
        """The first and last places of the lane through a pose where the robot fits."""
        below = self.next_blocked(heading, line, place, -PITCH)
        above = self.next_blocked(heading, line, place, PITCH)
        return max(high for _, high in below) + 1, min(low for low, _ in above) - 1

    def next_blocked(self, heading, line, place, step):
        """Looks along the line a step at a time, for the nearest runs of places where the robot doesn't fit."""
        while True:
            path = lane_rect(heading, line, *sorted([place, place + step]))
            if areas := [area for area in self.robot.forbidden(heading, path) if meets(path, area)]:
                return [along(heading, area) for area in areas]
            place += step

    def turning_runs(self, heading, line, first, last):
        """The lane's runs of places where the whole circle is clear."""
        blocked = []
        for rack in self.robot.near(*lane_rect(heading, line, first, last)):
            (low, high), (low_line, high_line) = along(heading, rack), across(heading, rack)

            # By Pythagoras, this is the square of how far beyond the rack's ends the circle still touches it.
            spare = self.robot.squared - max(low_line - line, line - high_line, 0) ** 2
            if spare >= 0:
                blocked.append((low - math.isqrt(spare), high + math.isqrt(spare)))
        return gaps(first, last, blocked)

    def turns_from(self, heading, line, first, last):
        """A pose in each lane that's one turn from this one, leaving out some that are known."""
        axis = axis_of(heading)
        left, around, right = (HEADINGS[(HEADINGS.index(heading) + quarters) % 4] for quarters in (1, 2, 3))
        for low, high in self.turning_runs(heading, line, first, last):
            # A quarter turn that's a millimeter to the side of an earlier one leads into the same lanes.
            earlier = [run for side in (-1, 0, 1) for run in self.turned[axis, line + side]]
            self.turned[axis, line].append((low, high))

            # A half turn stays on the line, so one place will do. A quarter turn swaps line and place.
            yield around, line, low
            for new_low, new_high in gaps(low, high, earlier):
                for place in range(new_low, new_high + 1):
                    yield right, place, line
                    yield left, place, line


def flood_for(robot):
    return SlidingFlood(robot) if robot.slides else DrivingFlood(robot)


def pose_at(place):
    return place["x"], place["y"], place["heading"]


def slides(load):
    return load.get("slides", True)


def sliding_twin(layout, load):
    """The load that has the same footprint, and slides."""
    return next(other for other in layout["loads"]
                if slides(other) and all(other[side] == load[side] for side in ["front", "back", "left", "right"]))


def counted(count):
    return "1 station" if count == 1 else f"{count} stations"


def short_words(short):
    return f" {short} mm short" if short else ""


def expect_line(lines, expected):
    line = lines.popleft()
    assert line == expected, f"expected {expected!r}, but got {line!r}"


def read_stop(line, robot, flood, station):
    """Expects the line to give the nearest stop that isn't shut off, and returns it with its words."""
    said = re.search(r" (\d+) mm short", line)
    for short, stop in robot.stops(station):
        if short == (int(said[1]) if said else 0):
            return stop, short_words(short)
        assert flood.is_shut_off(stop), (line, stop)
    raise AssertionError(f"{line!r} isn't an allowed stop")


def read_route(lines, indent, robot, station):
    """Follows the words, and expects them to lead to the station without touching anything."""
    x, y, heading = robot.start
    expect_line(lines, f"{indent}start at ({x}, {y}) facing {heading}")
    route = [robot.start]
    while lines[0].startswith(indent):
        line = lines.popleft()
        if turn := re.fullmatch(indent + r"turn to face (\w+)", line):
            heading = turn[1]
        else:
            move, length, to = re.fullmatch(indent + r"(\w+ \w+) (\d+) mm to (.*)", line).groups()
            assert robot.slides or move.startswith("drive"), line
            dx, dy = FORWARD[(HEADINGS.index(heading) + MOVES.index(move)) % 4]
            x, y = x + dx * int(length), y + dy * int(length)
            assert to == f"({x}, {y})"
        route.append((x, y, heading))
    assert route[-1] == pose_at(station) and robot.can_drive(route), (station, route)
    if not robot.slides:
        robot.check_driven(route)
    return route


def check_load(lines, layout, load, by_sliding):
    """Returns each reachable station, with its route."""
    robot, title, reached = Robot(layout, load, []), lines.popleft(), []
    flood = flood_for(robot)
    for station in layout["stations"]:
        if lines[0].startswith(f"  {station['name']}: reachable"):
            stop, short = read_stop(lines[0], robot, flood, station)
            room = "room" if robot.can_turn(stop["x"], stop["y"]) else "no room"
            expect_line(lines, f"  {station['name']}: reachable{short}, with {room} to turn there")
            reached.append((station, read_route(lines, "    ", robot, stop)))
            continue
        stops = [stop for _, stop in robot.stops(station)]
        if not robot.fits(*robot.start):
            reason = "doesn't fit at the start"
        elif station in by_sliding:
            reason = "could get there only by sliding"
        elif stops:
            reason = "fits there but has no route"
        else:
            reason = "doesn't fit there"
        expect_line(lines, f"  {station['name']}: unreachable, the load {reason}")
        assert all(flood.is_shut_off(stop) for stop in stops), station
    manner = "" if robot.slides else " without sliding"
    assert title == f"Load {load['name']}: reaches {len(reached)} of {counted(len(layout['stations']))}{manner}"
    return reached


def check_impacts(lines, layout, load, reached, proposed):
    robot, title, lost_count = Robot(layout, load, proposed), lines.popleft(), 0
    flood, today = flood_for(robot), Robot(layout, load, [])

    def ending(before, after):
        is_lost = today.can_turn(*before[:2]) and not robot.can_turn(*after[:2])
        return ", but loses its room to turn" if is_lost else ""

    for station, route in reached:
        if robot.can_drive(route) and any(pose_at(stop) == route[-1] for _, stop in robot.stops(station)):
            if lost := ending(route[-1], route[-1]):
                short = abs(station["x"] - route[-1][0]) + abs(station["y"] - route[-1][1])
                expect_line(lines, f"    {station['name']}: still reachable{short_words(short)}{lost}")
        elif lines[0] == f"    {station['name']}: cut off":
            lines.popleft()
            assert all(flood.is_shut_off(stop) for _, stop in robot.stops(station)), station
            lost_count += 1
        else:
            stop, short = read_stop(lines[0], robot, flood, station)
            lost = ending(route[-1], pose_at(stop))
            expect_line(lines, f"    {station['name']}: still reachable{short}, by another route{lost}")
            read_route(lines, "      ", robot, stop)
    assert title == f"  Load {load['name']}: loses {counted(lost_count)}"


def check_report(layout, report):
    lines, reached = deque(report.split("\n")), {}
    for load in layout["loads"]:
        # The layout lists the loads that slide first, so their results are known by now.
        twin_routes = [] if slides(load) else reached[sliding_twin(layout, load)["name"]]
        reached[load["name"]] = check_load(lines, layout, load, [station for station, _ in twin_routes])
        expect_line(lines, "")

    changes = [(f"Proposal {proposal['name']}:", proposal["obstacles"]) for proposal in layout["proposals"]]
    changes.append(("All proposals together:", [each for _, added in changes for each in added]))
    for title, proposed in changes:
        expect_line(lines, title)
        for load in layout["loads"]:
            check_impacts(lines, layout, load, reached[load["name"]], proposed)
        expect_line(lines, "")
    assert not lines


layout = make_layout()
with open("large.json", "w") as file:
    json.dump(layout, file)
report = subprocess.run([os.environ["PROGRAM"], "large.json"], check=True, stdout=subprocess.PIPE, text=True).stdout
assert "Load empty: reaches 266 of 326 stations" in report
for words in ["s0: cut off", "s1: cut off", "by another route", "no room to turn", "doesn't fit there", "has no route",
              "only by sliding", "mm short, with", "mm short, by another route", "reachable, but loses its room",
              "route, but loses its room"]:
    assert words in report, words
check_report(layout, report)

# A flood that found nothing would agree with any "unreachable", so try it where a route needs a turn.
near_start = {"x": PITCH, "y": 2500, "heading": "north"}
pipes = next(load for load in layout["loads"] if load["name"] == "pipes on wheels")
for load in [sliding_twin(layout, pipes), pipes]:
    assert not flood_for(Robot(layout, load, [])).is_shut_off(near_start)
