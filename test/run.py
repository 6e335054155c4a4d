#!/usr/bin/env python3
# Runs the built program against a server on a real socket and the real clock. The server names each
# place after the spot that it was asked about, so every label's distance can be measured.
import csv
import http.server
import json
import math
import os
import pathlib
import subprocess
import threading
import time
import urllib.parse

arrivals = []
has_map = True


class Nominatim(http.server.BaseHTTPRequestHandler):
    def do_GET(self):
        arrivals.append(time.monotonic())
        if not self.path.startswith("/reverse?"):
            return self.send_error(404)
        query = dict(urllib.parse.parse_qsl(urllib.parse.urlsplit(self.path).query))
        body = json.dumps({"address": {"road": query["lat"], "town": query["lon"]}}).encode()
        if not has_map:
            body = b'{"error":"Unable to geocode"}'
        self.send_response(200)
        self.send_header("Content-Length", str(len(body)))
        self.end_headers()
        self.wfile.write(body)

    def log_message(self, *_):
        pass


def in_space(latitude, longitude):
    """Returns a point's WGS 84 coordinates, in meters from the center of the Earth."""
    north, east, e2 = math.radians(float(latitude)), math.radians(float(longitude)), 0.00669437999014
    radius = 6378137 / math.sqrt(1 - e2 * math.sin(north) ** 2)
    across = radius * math.cos(north)
    return across * math.cos(east), across * math.sin(east), radius * (1 - e2) * math.sin(north)


def write_loop(name, latitude, longitude, points):
    """Writes a ride that goes round a circle with a radius of about 300 m."""
    with open(name, "w") as log:
        log.write("time,lat,lon\n")
        for second in range(points):
            north = latitude + 0.003 * math.sin(second / 50)
            east = longitude + 0.003 * math.cos(second / 50) / math.cos(math.radians(latitude))
            log.write(f"{second},{north},{(east + 180) % 360 - 180}\n")


def check_labels(name, tolerance):
    """Checks a labeled log against its original, and returns its labels."""
    with open(name) as original, open(f"labeled/{name}") as labeled:
        before, after = list(csv.reader(original)), list(csv.reader(labeled))
    assert [row[:3] for row in after] == before, name
    for _, latitude, longitude, place, unresolved in after[1:]:
        assert unresolved == "", (name, unresolved)
        distance = math.dist(in_space(latitude, longitude), in_space(*place.split(", ")))
        assert distance <= tolerance, (name, latitude, longitude, place)
    return [row[3] for row in after[1:]]


def geotag(names, tolerance, rate):
    options = ["--server", os.environ["URL"], "--rate", str(rate), "--tolerance", str(tolerance)]
    arrivals.clear()
    run = subprocess.run(
        [os.environ["PROGRAM"], *options, "--out", "labeled", *names],
        check=True, stdout=subprocess.PIPE, text=True, timeout=300,
    )
    labels = [label for name in names for label in check_labels(name, tolerance)]
    cells = len(set(labels))
    assert len(arrivals) == cells, (len(arrivals), cells)
    assert run.stdout.endswith(f"Requests: {cells} sent, {len(labels) - cells} saved\n"), run.stdout
    shortest_gap = min(later - earlier for earlier, later in zip(arrivals, arrivals[1:]))
    assert shortest_gap >= 1 / rate, shortest_gap


server = http.server.HTTPServer(("127.0.0.1", int(os.environ["PORT"])), Nominatim)
threading.Thread(target=server.serve_forever, daemon=True).start()

# These rides cross the equator, the prime meridian and the date line, and come near both poles.
rides = {"gulf.csv": (0, 0), "fiji.csv": (-16.8, 180), "north.csv": (89.99, 7), "south.csv": (-89.99, 7)}
for name, (latitude, longitude) in rides.items():
    write_loop(name, latitude, longitude, points=400)
geotag(list(rides), tolerance=100, rate=50)
assert all(os.stat(f"labeled/{name}").st_mode & 0o777 == 0o600 for name in rides)

# This one is as long as a week of riding, at a point each second.
write_loop("long.csv", 51.5, -0.1, points=600_000)
os.chmod("long.csv", 0o600)
geotag(["long.csv"], tolerance=10, rate=1000)
labeled = pathlib.Path("labeled/long.csv")
assert labeled.stat().st_mode & 0o777 == 0o600

# With a mistyped server, the run gives up and keeps those labels, and makes them private again.
earlier = labeled.read_bytes()
labeled.chmod(0o644)
options = ["--server", os.environ["URL"] + "/typo", "--rate", "1000", "--tolerance", "10", "--out", "labeled"]
outage = subprocess.run([os.environ["PROGRAM"], *options, "long.csv"], capture_output=True, text=True, timeout=300)
assert outage.returncode == 1 and outage.stderr.endswith("geotag: giving up on the server\n"), outage
assert outage.stdout == (
    "long.csv: kept the earlier labeled log\nTotal: 0 labeled, 0 unresolved\nRequests: 3 sent, 0 saved\n"
), outage
assert labeled.read_bytes() == earlier and labeled.stat().st_mode & 0o777 == 0o600

# Once the ride and its copy are shared, a server that knows nothing leaves the copy as it is, and one
# that knows the ride replaces it with the same mode.
os.chmod("long.csv", 0o644)
labeled.chmod(0o640)
has_map = False
options = ["--server", os.environ["URL"], "--rate", "1000", "--tolerance", "100", "--out", "labeled"]
blank = subprocess.run([os.environ["PROGRAM"], *options, "long.csv"], capture_output=True, text=True, timeout=300)
assert blank.returncode == 1 and blank.stdout.startswith("long.csv: kept the earlier labeled log\n"), blank
assert labeled.read_bytes() == earlier and labeled.stat().st_mode & 0o777 == 0o640
has_map = True
replaced = labeled.stat().st_ino
geotag(["long.csv"], tolerance=10, rate=1000)
assert labeled.stat().st_ino != replaced and labeled.stat().st_mode & 0o777 == 0o640

# Another log on the end of it, with its coordinates the other way round, is noticed before any request.
pathlib.Path("joined.csv").write_text(pathlib.Path("long.csv").read_text() + "time,lon,lat\n0,-0.1,51.5\n")
arrivals.clear()
joined = subprocess.run([os.environ["PROGRAM"], *options, "joined.csv"], capture_output=True, text=True, timeout=300)
assert joined.returncode == 1 and "skipped joined.csv: line 600002: " in joined.stderr and not arrivals, joined

# A link doesn't hide that an output would replace an original, whether its own or another log's.
os.mkdir("linked")
os.symlink("../gulf.csv", "linked/gulf.csv")
os.symlink("linked", "alias")
os.mkdir("crossed")
os.symlink("../gulf.csv", "crossed/fiji.csv")
os.mkdir("hard_linked")
os.link("gulf.csv", "hard_linked/fiji.csv")

# A symbolic link that leads out of --out is denied before it can be compared with the logs.
for out, logs, reason in [
    (".", ["linked/gulf.csv"], "is one of the logs"),
    ("hard_linked", ["fiji.csv", "gulf.csv"], "is one of the logs"),
    ("hard_linked", ["gulf.csv", "fiji.csv"], "is one of the logs"),
    ("alias", ["linked/gulf.csv"], "access is denied"),
    ("linked", ["gulf.csv"], "access is denied"),
    ("crossed", ["fiji.csv", "gulf.csv"], "access is denied"),
    ("crossed", ["gulf.csv", "fiji.csv"], "access is denied"),
]:
    options = ["--server", os.environ["URL"], "--rate", "1000", "--tolerance", "100", "--out", out]
    refused = subprocess.run([os.environ["PROGRAM"], *options, *logs], capture_output=True, text=True)
    assert refused.returncode == 2 and reason in refused.stderr, (out, logs, refused)
check_labels("gulf.csv", tolerance=100)


# ## A cache file
def cached(cache, *arguments):
    options = ["--server", os.environ["URL"], "--rate", "20", "--tolerance", "100", "--cache", cache]
    return [os.environ["PROGRAM"], *options, *arguments]


def run_cached(cache, *arguments):
    return subprocess.run(cached(cache, *arguments), capture_output=True, text=True, timeout=120)


# A run keeps others out until it's killed, and the next only asks about what's left.
cells = len(set(check_labels("gulf.csv", tolerance=100)))
arrivals.clear()
killed = subprocess.Popen(cached("labeled/places.cache", "--out", "labeled", "--rate", "2", "gulf.csv"))
while len(arrivals) < 3 and killed.poll() is None:
    time.sleep(0.01)
second = run_cached("labeled/places.cache", "--out", "labeled", "gulf.csv")
killed.kill()
killed.wait()
assert second.returncode == 2 and "places.cache is being used by another run" in second.stderr, second
assert run_cached("labeled/places.cache", "--out", "labeled", "gulf.csv").returncode == 0
check_labels("gulf.csv", tolerance=100)
places = pathlib.Path("labeled/places.cache")
assert cells <= len(arrivals) <= cells + 1 and len(places.read_text().splitlines()) == cells + 1
assert places.stat().st_mode & 0o777 == 0o600

# This cache has the default million cells, with that ride's as the newest, and is behind a link.
with open("large.cache", "w") as large:
    large.write(places.read_text())
    answered = time.strftime("%Y-%m-%dT%H:%M:%SZ", time.gmtime(time.time() - 86400))
    for i in range(1_000_000):
        large.write(f'{os.environ["URL"]},{10 + i // 1000 / 100:.6f},{i % 1000 / 100:.6f},{answered},"Road {i}, Town"\n')
os.chmod("large.cache", 0o444)
os.symlink("large.cache", "linked.cache")
away = run_cached("linked.cache", "--out", "labeled", "--offline", "gulf.csv")
assert away.returncode == 0 and away.stdout.endswith("0 sent, 400 saved\nCache: 400 reused, 0 added\n"), away
assert os.stat("large.cache").st_mode & 0o777 == 0o600
check_labels("gulf.csv", tolerance=100)

# No link hides that a cache is a log, or an output that doesn't exist yet, and a pipe isn't waited for.
os.mkfifo("pipe")
os.link("gulf.csv", "hard.cache")
os.symlink("gulf.csv", "to_log.cache")
os.symlink("new/gulf.csv", "to_output.cache")
os.symlink("new", "to_new")
for cache in ["pipe", "hard.cache", "to_log.cache", "to_output.cache", "to_new/gulf.csv", "new/../new/gulf.csv"]:
    refused = run_cached(cache, "--out", "new", "gulf.csv")
    assert refused.returncode == 2 and cache in refused.stderr, (cache, refused)
    assert cache == "pipe" or "is the same file as" in refused.stderr, (cache, refused)
    assert os.listdir("new") == [], cache
check_labels("gulf.csv", tolerance=100)


# ## Bridging
def check_bridging(name, tolerance):
    """Labels a ride offline, from a cache that lacks a third of its cells and gives the rest one place."""
    spots = [label.split(", ") for label in check_labels(name, tolerance)]
    known = {spot for i, spot in enumerate(dict.fromkeys(map(tuple, spots))) if i % 9 < 6}
    rows = "".join(f'{os.environ["URL"]},{north},{east},{answered},Ring Road\n' for north, east in known)
    pathlib.Path("ring.cache").write_text("server,lat,lon,time,place\n" + rows)
    run = run_cached("ring.cache", "--out", "bridged", "--tolerance", str(tolerance), "--offline", "--bridge", "600000", name)
    with open(f"bridged/{name}") as log:
        points = list(csv.reader(log))[1:]

    labeled_rows = [i for i, spot in enumerate(spots) if tuple(spot) in known]
    bridged = 0
    for before, after in zip(labeled_rows, labeled_rows[1:]):
        for _, latitude, longitude, place, unresolved in points[before + 1:after]:
            distance = min(math.dist(in_space(latitude, longitude), in_space(*spots[i])) for i in (before, after))
            if place:
                assert (place, unresolved) == ("Ring Road", "") and distance <= tolerance, (name, latitude, longitude)
                bridged += 1
            else:
                # Beside a pole, the table of lengths rounds up by much more.
                is_far = distance > 0.96 * tolerance or abs(float(latitude)) > 89
                assert unresolved == "no_answer" and is_far, (name, latitude, longitude)
    assert sum(point[3] != "" for point in points) == len(labeled_rows) + bridged
    assert run.stdout.endswith(f"Cache: {len(labeled_rows)} reused, 0 added\nBridged: {bridged}\n"), run
    return bridged


for name in rides:
    assert check_bridging(name, tolerance=100) > 0, name
assert check_bridging("long.csv", tolerance=10) > 0
