#!/usr/bin/env python3
"""Runs the built program on a pseudo-terminal, and feeds it a log as a van's logger would."""
import fcntl
import json
import os
import pty
import select
import struct
import subprocess
import termios
import time

HEADER = "time,latitude,longitude,wind_from,wind_speed,methane\n"


class Screen:
    def __init__(self, *arguments):
        self.terminal, child_end = pty.openpty()
        fcntl.ioctl(child_end, termios.TIOCSWINSZ, struct.pack("HHHH", 30, 100, 0, 0))
        self.child = subprocess.Popen(
            [os.environ["PROGRAM"], *arguments], stdin=child_end, stdout=child_end, stderr=child_end
        )
        os.close(child_end)
        self.output = b""

    def __enter__(self):
        return self

    def __exit__(self, *_):
        self.child.kill()
        self.child.wait()

    def read(self, deadline):
        """Returns False once the program has closed the terminal."""
        ready, _, _ = select.select([self.terminal], [], [], max(deadline - time.time(), 0))
        assert ready and time.time() < deadline, f"timed out after {self.output[-2000:]!r}"
        try:
            chunk = os.read(self.terminal, 65536)
        except OSError:
            chunk = b""
        self.output += chunk
        return bool(chunk)

    def wait_for(self, text, seconds=20):
        deadline = time.time() + seconds
        while text.encode() not in self.output:
            assert self.read(deadline), f"it ended without {text!r}: {self.output[-2000:]!r}"

    def quit(self, code=0):
        """Returns the rows of the table that's printed at the end, as lists of words."""
        os.write(self.terminal, b"q")
        deadline = time.time() + 20
        while self.read(deadline):
            pass
        assert self.child.wait() == code
        printed = self.output.decode().rsplit("\x1b[?1049l", 1)[1]
        return [line.split() for line in printed.splitlines()[1:]]


def row(seconds, east, north, ppm):
    """Returns a row for a van that's this many meters from 0° N 10° E, in a north wind."""
    clock = time.strftime("%Y-%m-%dT%H:%M:%S", time.gmtime(1_799_400_000 + int(seconds)))
    tenths = round(seconds * 10) % 10
    return f"{clock}.{tenths}Z,{north / 111195:.7f},{10 + east / 111195:.7f},0,3,{ppm}\n"


def follows_a_growing_log():
    with open("van.csv", "w", buffering=1) as log, Screen("live", "van.csv", "--delay", "2s") as screen:
        log.write(HEADER)
        screen.wait_for("Waiting for the first reading")

        # The van passes a leak at 300 m, turns at 600 m and passes it again.
        log.writelines(row(s, 10 * s, 0, 3.5 if s == 32 else 2) for s in range(60))
        screen.wait_for("suspect")
        log.writelines(row(s, 1200 - 10 * s, 0, 3.5 if s == 92 else 2) for s in range(60, 120))
        screen.wait_for("confirmed")

        [area] = screen.quit()
        assert area[:5] == ["1", "confirmed", "2", "0", "+1.50"], area
        assert abs((float(area[6]) - 10) * 111195 - 300) < 3 and float(area[5]) > 0, area


def never_replaces_a_file():
    with open("short.csv", "w") as log:
        log.write(HEADER + "".join(row(s, 10 * s, 0, 3.5 if s == 30 else 2) for s in range(60)))
    os.symlink("nowhere", "link.json")

    def files():
        return {name: os.lstat(name)[:7] for name in os.listdir(".")}

    before = files()
    for out in ["short.csv", "missing/out.json", "link.json", "."]:
        with Screen("live", "short.csv", "--delay", "0s", "--out", out) as screen:
            screen.wait_for("can't create the file")
            assert screen.child.wait() == 1 and b"\x1b[?1049h" not in screen.output, out
        assert files() == before, out

    os.mkdir("gone")
    with Screen("live", "short.csv", "--delay", "0s", "--out", "gone/out.json") as screen:
        screen.wait_for("Area 1:")
        os.rmdir("gone")
        [area, message] = screen.quit(code=1)
        assert area[:2] == ["1", "suspect"] and message[1:3] == ["can't", "write"], (area, message)
    assert files() == before


def takes_a_shift_of_skipped_rows():
    """Eight hours at ten rows a second: half with gas and no wind, and half after a bad header."""
    with open("skipped.csv", "w") as log:
        log.write(HEADER)
        log.writelines(row(tick / 10, 0, 0, 5).replace(",0,3,", ",0,999,") for tick in range(144_000))
        log.write(HEADER.replace("methane", "ch4"))
        log.writelines(row(tick / 10, 0, 0, 2) for tick in range(144_000, 288_000))
        log.write(HEADER + row(28_800, 0, 0, 2) + row(28_801, 0, 0, 2.07))

    with Screen("live", "skipped.csv", "--delay", "0s") as screen:
        screen.wait_for("2.07")
        [skipped, header, unplaced] = [" ".join(line) for line in screen.quit()]
    assert skipped.startswith("Skipped 288,002 rows."), skipped
    assert header.startswith("Can't read the header at line 144002."), header
    assert unplaced.startswith("Couldn't place 144,000 readings"), unplaced


def breaks_up_a_long_row_of_peaks():
    """A puff every 40 m for 5 km, each way, so that the rest of the row moves at each one."""
    route = [*range(-300, 5300, 5), *range(5300, -300, -5)]
    with open("row.csv", "w") as log:
        log.write(HEADER)
        for tick, east in enumerate(route):
            log.write(row(tick / 2, east, 0, 3.5 if 0 <= east <= 5000 and east % 40 == 0 else 2))
        log.write(row(len(route) / 2, -300, 0, 2.07))

    with Screen("live", "row.csv", "--delay", "0s") as screen:
        screen.wait_for("2.07")
        areas = screen.quit()
    assert all(area[1:4] == ["confirmed", "2", "0"] for area in areas), areas
    spans = [((float(area[6]) - 10) * 111195, int(area[7])) for area in areas]

    # An area need only reach a puff's wedge, which goes 22 m to each side.
    for east in range(0, 5001, 40):
        assert any(abs(east - middle) <= within + 22 for middle, within in spans), east


def catches_up_on_a_whole_shift():
    """Eight hours at ten rows a second, on a map of 40,000 blocks, with 2,160 peaks."""

    def block(east, north, east_end, north_end):
        ends = [[10 + east / 111195, north / 111195], [10 + east_end / 111195, north_end / 111195]]
        name = f"Street {north // 200}" if north == north_end else f"Avenue {east // 200}"
        return {"properties": {"name": name}, "geometry": {"type": "LineString", "coordinates": ends}}

    corners = [(east, north) for east in range(0, 20_000, 200) for north in range(0, 40_000, 200)]
    blocks = [block(e, n, e + 200, n) for e, n in corners] + [block(e, n, e, n + 200) for e, n in corners]
    with open("city.json", "w") as city:
        json.dump({"type": "FeatureCollection", "features": blocks}, city)

    # Each of 36 streets is driven for 4 km and back, and the van then jumps to the next. It meets 20
    # leaks each way, and 20 buses on the way back.
    with open("shift.csv", "w") as log:
        log.write(HEADER)
        for tick in range(288_000):
            street, step = divmod(tick, 8000)
            east = min(step, 8000 - step)
            inlet = min(step - 20, 8020 - step)
            spot = inlet % 150 if 600 <= inlet < 3600 else None
            has_gas = spot == 0 or (spot == 75 and step > 4020)
            log.write(row(tick / 10, east, 200 * street, 3.5 if has_gas else 2))
        log.write(row(28_800, 0, 7000, 2.17))

    started = time.time()
    with Screen("live", "shift.csv", "--delay", "2s", "--streets", "city.json", "--out", "out.json") as screen:
        screen.wait_for("2.17", seconds=55)

        # Keys stay quick in the overview, with the sides shown.
        os.write(screen.terminal, b"oc")
        screen.wait_for("oooo")
        pressed = time.time()
        os.write(screen.terminal, b"?z" * 20 + b"d")
        screen.wait_for("held", seconds=10)
        print(f"a key took {(time.time() - pressed) / 41 * 1000:.0f} ms")

        # So does marking. Up goes to the last suspect, and from a vehicle to the suspect above it.
        pressed = time.time()
        os.write(screen.terminal, b"\x1b[Av" * 20 + b"o")
        screen.output = b""
        screen.wait_for("whole", seconds=20)
        print(f"choosing and marking took {(time.time() - pressed) / 20 * 1000:.0f} ms")
        lines = screen.quit()

    statuses = [line[1] for line in lines if line[0].isdigit()]
    assert statuses == ["confirmed"] * 720 + ["suspect"] * 700 + ["vehicle"] * 20, set(statuses)
    marked = [int(line[0]) for line in lines[1420:1440]]
    assert " ".join(lines[1440]) == f"Marked by the crew: areas {', '.join(map(str, marked))}.", lines[1440]
    assert lines[1441] == ["street", "clear", "gas", "open"], lines[1441]
    assert sum(line[0] == "Street" for line in lines) == 36

    # That's 144 km of streets, less the gas, and the 60 m of each avenue that's upwind of a crossing.
    assert lines[-1] == "Clear: 1% of 15999990 m.".split(), lines[-1]

    with open("out.json") as out:
        features = [feature["properties"] for feature in json.load(out)["features"]]
    assert [each["status"] for each in features if each["kind"] == "area"] == statuses
    assert [each["area"] for each in features if "marked" in each] == marked
    meters = sum(each["meters"] for each in features if each["kind"] == "side")
    assert meters == 16_000_000, meters
    print(f"a whole shift took {time.time() - started:.1f} s")


follows_a_growing_log()
never_replaces_a_file()
takes_a_shift_of_skipped_rows()
breaks_up_a_long_row_of_peaks()
catches_up_on_a_whole_shift()
