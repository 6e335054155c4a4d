#!/usr/bin/env python3
# Runs the built program against a server on a real socket and the real clock. The server names each
# place after the spot that it was asked about, so every label's distance can be measured.
#
# Each check gets an empty folder and a new server, and takes any ride that it needs as an argument.
import csv
import dataclasses
import http.server
import io
import json
import math
import os
import subprocess
import tempfile
import threading
import time
import urllib.parse
from pathlib import Path

PROGRAM, URL, PORT = os.environ["PROGRAM"], os.environ["URL"], int(os.environ["PORT"])


# ## The server
class Nominatim(http.server.BaseHTTPRequestHandler):
    """Knows every spot at URL, and none at URL/blank. Any other address gets a 404."""

    def do_GET(self):
        self.server.arrivals.append(time.monotonic())
        address = urllib.parse.urlsplit(self.path)
        query = dict(urllib.parse.parse_qsl(address.query))
        if address.path == "/reverse":
            reply = {"address": {"road": query["lat"], "town": query["lon"]}}
        elif address.path == "/blank/reverse":
            reply = {"error": "Unable to geocode"}
        else:
            return self.send_error(404)
        body = json.dumps(reply).encode()
        self.send_response(200)
        self.send_header("Content-Length", str(len(body)))
        self.end_headers()
        self.wfile.write(body)

    def log_message(self, *_):
        pass


class Server(http.server.HTTPServer):
    """Records in `arrivals` when each request came."""

    def __init__(self):
        super().__init__(("127.0.0.1", PORT), Nominatim)
        self.arrivals = []


# ## Running the program
def command(*arguments, server=URL, rate=1000, tolerance=100, out="labeled"):
    return [PROGRAM, "--server", server, "--rate", str(rate), "--tolerance", str(tolerance), "--out", out, *arguments]


def geotag(*arguments, **options):
    return subprocess.run(command(*arguments, **options), capture_output=True, text=True, timeout=300)


def mode_of(path):
    return os.stat(path).st_mode & 0o777


def cache_row(latitude, longitude, place, answered):
    return f'{URL},{latitude},{longitude},{answered},"{place}"\n'


def yesterday():
    return time.strftime("%Y-%m-%dT%H:%M:%SZ", time.gmtime(time.time() - 86400))


# ## Rides
@dataclasses.dataclass(frozen=True)
class Ride:
    name: str
    text: str

    def write(self, mode=0o644):
        Path(self.name).write_text(self.text)
        os.chmod(self.name, mode)

    def is_intact(self):
        return Path(self.name).read_text() == self.text


@dataclasses.dataclass(frozen=True)
class LabeledRide:
    """A ride with the bytes of its labeled log, and each point's place in that."""

    ride: Ride
    tolerance: int
    copy: bytes
    places: list

    def write_copy(self, mode):
        path = Path("labeled", self.ride.name)
        path.parent.mkdir()
        path.write_bytes(self.copy)
        path.chmod(mode)
        return path


def loop(name, latitude, longitude, points):
    """Returns a ride that goes round a circle with a radius of about 300 m."""
    lines = ["time,lat,lon\n"]
    for second in range(points):
        north = latitude + 0.003 * math.sin(second / 50)
        east = longitude + 0.003 * math.cos(second / 50) / math.cos(math.radians(latitude))
        lines.append(f"{second},{north},{(east + 180) % 360 - 180}\n")
    return Ride(name, "".join(lines))


def in_space(latitude, longitude):
    """Returns a point's WGS 84 coordinates, in meters from the center of the Earth."""
    north, east, e2 = math.radians(float(latitude)), math.radians(float(longitude)), 0.00669437999014
    radius = 6378137 / math.sqrt(1 - e2 * math.sin(north) ** 2)
    across = radius * math.cos(north)
    return across * math.cos(east), across * math.sin(east), radius * (1 - e2) * math.sin(north)


def read_rows(text):
    return list(csv.reader(io.StringIO(text)))


def read_labeled(ride, tolerance):
    """Reads a ride's labeled log, which must give each of its points a place within the tolerance."""
    copy = Path("labeled", ride.name).read_bytes()
    rows = read_rows(copy.decode())
    assert ride.is_intact() and [row[:3] for row in rows] == read_rows(ride.text), ride.name
    for _, latitude, longitude, place, unresolved in rows[1:]:
        assert unresolved == "", (ride.name, unresolved)
        distance = math.dist(in_space(latitude, longitude), in_space(*place.split(", ")))
        assert distance <= tolerance, (ride.name, latitude, longitude, place)
    return LabeledRide(ride, tolerance, copy, [row[3] for row in rows[1:]])


def label(server, rides, tolerance, rate):
    """Labels rides that are on disk, which must take one request for each cell, within the rate."""
    run = geotag(*(ride.name for ride in rides), tolerance=tolerance, rate=rate)
    assert run.returncode == 0, run
    labeled = [read_labeled(ride, tolerance) for ride in rides]
    places = [place for each in labeled for place in each.places]
    cells = len(set(places))
    assert len(server.arrivals) == cells, (len(server.arrivals), cells)
    assert run.stdout.endswith(f"Requests: {cells} sent, {len(places) - cells} saved\n"), run.stdout
    shortest_gap = min(later - earlier for earlier, later in zip(server.arrivals, server.arrivals[1:]))
    assert shortest_gap >= 1 / rate, shortest_gap
    return labeled


# ## Labeling
def check_new_copies_are_right_and_private(server, rides, mode, tolerance, rate):
    """Returns the labeled rides, for the checks that start from one."""
    for ride in rides:
        ride.write(mode)
    labeled = label(server, rides, tolerance, rate)
    assert all(mode_of(f"labeled/{ride.name}") == 0o600 for ride in rides)
    return labeled


def check_joined_log_is_skipped_before_any_request(server, ride):
    """The second log has its coordinates the other way round."""
    Path("joined.csv").write_text(ride.text + "time,lon,lat\n0,-0.1,51.5\n")
    run = geotag("joined.csv")
    line = ride.text.count("\n") + 1
    assert run.returncode == 1 and f"skipped joined.csv: line {line}: " in run.stderr and not server.arrivals, run


def check_no_link_hides_that_an_output_is_a_log(_server, gulf, fiji):
    gulf.write()
    fiji.write()
    os.mkdir("linked")
    os.symlink("../gulf.csv", "linked/gulf.csv")
    os.symlink("linked", "alias")
    os.mkdir("crossed")
    os.symlink("../gulf.csv", "crossed/fiji.csv")
    os.mkdir("hard_linked")
    os.link("gulf.csv", "hard_linked/fiji.csv")

    # A symbolic link that leads out of --out is denied before it can be compared with the logs.
    for out, logs, reason in [
        (".", ["linked/gulf.csv"], "is one of the logs"),
        ("hard_linked", ["fiji.csv", "gulf.csv"], "is one of the logs"),
        ("hard_linked", ["gulf.csv", "fiji.csv"], "is one of the logs"),
        ("alias", ["linked/gulf.csv"], "access is denied"),
        ("linked", ["gulf.csv"], "access is denied"),
        ("crossed", ["fiji.csv", "gulf.csv"], "access is denied"),
        ("crossed", ["gulf.csv", "fiji.csv"], "access is denied"),
    ]:
        run = geotag(*logs, out=out)
        assert run.returncode == 2 and reason in run.stderr, (out, logs, run)
    assert gulf.is_intact() and fiji.is_intact()


# ## An earlier labeled log
def check_mistyped_server_keeps_the_copy_and_makes_it_private(_server, earlier):
    earlier.ride.write(0o600)
    copy = earlier.write_copy(0o644)
    run = geotag(earlier.ride.name, server=URL + "/typo", tolerance=earlier.tolerance)
    assert run.returncode == 1 and run.stderr.endswith("geotag: giving up on the server\n"), run
    assert run.stdout == (
        f"{earlier.ride.name}: kept the earlier labeled log\nTotal: 0 labeled, 0 unresolved\nRequests: 3 sent, 0 saved\n"
    ), run
    assert copy.read_bytes() == earlier.copy and mode_of(copy) == 0o600


def check_server_that_knows_nothing_leaves_a_shared_copy(_server, earlier):
    earlier.ride.write()
    copy = earlier.write_copy(0o640)
    run = geotag(earlier.ride.name, server=URL + "/blank")
    assert run.returncode == 1 and run.stdout.startswith(f"{earlier.ride.name}: kept the earlier labeled log\n"), run
    assert run.stderr == "", run  # So the server answered, and didn't fail.
    assert copy.read_bytes() == earlier.copy and mode_of(copy) == 0o640


def check_shared_copy_is_replaced_with_the_same_mode(server, earlier):
    earlier.ride.write()
    copy = earlier.write_copy(0o640)
    replaced = copy.stat().st_ino
    label(server, [earlier.ride], earlier.tolerance, rate=1000)
    assert copy.stat().st_ino != replaced and mode_of(copy) == 0o640


# ## A cache file
def check_killed_run_frees_its_cache_and_keeps_its_answers(server, ride):
    ride.write()
    cache = Path("labeled/places.cache")
    killed = subprocess.Popen(command("--cache", cache, ride.name, rate=2))
    while len(server.arrivals) < 3 and killed.poll() is None:
        time.sleep(0.01)
    second = geotag("--cache", cache, ride.name, rate=20)
    killed.kill()
    killed.wait()
    assert second.returncode == 2 and "places.cache is being used by another run" in second.stderr, second

    assert geotag("--cache", cache, ride.name, rate=20).returncode == 0
    cells = len(set(read_labeled(ride, tolerance=100).places))
    assert cells <= len(server.arrivals) <= cells + 1 and len(cache.read_text().splitlines()) == cells + 1
    assert mode_of(cache) == 0o600


def check_cache_of_a_million_rows(_server, ride):
    """That fills the default --cache-cells. The ride's are the newest, and it's read-only and behind a link."""
    ride.write()
    assert geotag("--cache", "large.cache", ride.name, out="first").returncode == 0
    answered = yesterday()
    with open("large.cache", "a") as large:
        for i in range(1_000_000):
            large.write(cache_row(f"{10 + i // 1000 / 100:.6f}", f"{i % 1000 / 100:.6f}", f"Road {i}, Town", answered))
    os.chmod("large.cache", 0o444)
    os.symlink("large.cache", "linked.cache")
    run = geotag("--cache", "linked.cache", "--offline", ride.name)
    assert run.returncode == 0, run
    points = len(read_labeled(ride, tolerance=100).places)
    assert run.stdout.endswith(f" 0 sent, {points} saved\nCache: {points} reused, 0 added\n"), run
    assert mode_of("large.cache") == 0o600


def check_no_link_hides_that_a_cache_is_a_log_or_an_output(_server, gulf):
    """The output doesn't exist yet. A pipe is refused too, and isn't waited for."""
    gulf.write()
    os.mkfifo("pipe")
    os.link("gulf.csv", "hard.cache")
    os.symlink("gulf.csv", "to_log.cache")
    os.symlink("new/gulf.csv", "to_output.cache")
    os.symlink("new", "to_new")
    for cache in ["pipe", "hard.cache", "to_log.cache", "to_output.cache", "to_new/gulf.csv", "new/../new/gulf.csv"]:
        run = geotag("--cache", cache, "gulf.csv", out="new")
        assert run.returncode == 2 and cache in run.stderr, (cache, run)
        assert cache == "pipe" or "is the same file as" in run.stderr, (cache, run)
        assert os.listdir("new") == [], cache
    assert gulf.is_intact()


# ## Bridging
def check_bridges_are_within_the_tolerance(_server, labeled):
    """Labels a ride offline, from a cache that lacks a third of its cells and gives the rest one place."""
    name, tolerance = labeled.ride.name, labeled.tolerance
    labeled.ride.write()
    spots = [tuple(place.split(", ")) for place in labeled.places]
    cached = {spot for i, spot in enumerate(dict.fromkeys(spots)) if i % 9 < 6}
    answered = yesterday()
    rows = "".join(cache_row(*spot, "Ring Road", answered) for spot in cached)
    Path("ring.cache").write_text("server,lat,lon,time,place\n" + rows)
    run = geotag("--cache", "ring.cache", "--offline", "--bridge", "600000", name, tolerance=tolerance)
    points = read_rows(Path("labeled", name).read_text())[1:]

    labeled_rows = [i for i, spot in enumerate(spots) if spot in cached]
    bridged = 0
    for before, after in zip(labeled_rows, labeled_rows[1:]):
        for _, latitude, longitude, place, unresolved in points[before + 1:after]:
            distance = min(math.dist(in_space(latitude, longitude), in_space(*spots[i])) for i in (before, after))
            if place:
                assert (place, unresolved) == ("Ring Road", "") and distance <= tolerance, (name, latitude, longitude)
                bridged += 1
            else:
                # Beside a pole, the table of lengths rounds up by much more.
                is_far = distance > 0.96 * tolerance or abs(float(latitude)) > 89
                assert unresolved == "no_answer" and is_far, (name, latitude, longitude)
    assert bridged > 0 and sum(point[3] != "" for point in points) == len(labeled_rows) + bridged, name
    assert run.stdout.endswith(f"Cache: {len(labeled_rows)} reused, 0 added\nBridged: {bridged}\n"), run


def perform(check, *arguments, **options):
    """Runs a check in an empty folder, with a new server, and returns its result."""
    top = os.getcwd()
    os.chdir(tempfile.mkdtemp(prefix=check.__name__, dir=top))
    with Server() as server:
        threading.Thread(target=server.serve_forever, args=[0.01], daemon=True).start()
        result = check(server, *arguments, **options)
        server.shutdown()
    os.chdir(top)
    return result


def main():
    # These rides cross the equator, the prime meridian and the date line, and come near both poles.
    gulf, fiji = loop("gulf.csv", 0, 0, points=400), loop("fiji.csv", -16.8, 180, points=400)
    north, south = loop("north.csv", 89.99, 7, points=400), loop("south.csv", -89.99, 7, points=400)
    labeled_loops = perform(
        check_new_copies_are_right_and_private, [gulf, fiji, north, south], mode=0o644, tolerance=100, rate=50
    )

    # This one is as long as a week of riding, at a point each second.
    week = loop("long.csv", 51.5, -0.1, points=600_000)
    [labeled_week] = perform(check_new_copies_are_right_and_private, [week], mode=0o600, tolerance=10, rate=1000)

    perform(check_joined_log_is_skipped_before_any_request, week)
    perform(check_no_link_hides_that_an_output_is_a_log, gulf, fiji)
    perform(check_mistyped_server_keeps_the_copy_and_makes_it_private, labeled_week)
    perform(check_server_that_knows_nothing_leaves_a_shared_copy, labeled_week)
    perform(check_shared_copy_is_replaced_with_the_same_mode, labeled_week)
    perform(check_killed_run_frees_its_cache_and_keeps_its_answers, gulf)
    perform(check_cache_of_a_million_rows, gulf)
    perform(check_no_link_hides_that_a_cache_is_a_log_or_an_output, gulf)
    for labeled in [*labeled_loops, labeled_week]:
        perform(check_bridges_are_within_the_tolerance, labeled)


main()
