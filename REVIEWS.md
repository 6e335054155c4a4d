# Reviews

## 2027-01-07, after `--bridge`
**No bug found.** These were tried on the built program, against a stand-in server:
- 400 random rides at 1 m to 100 km, by the poles, the equator and the date line, with failing cells.
  Labels and bridges matched a separate model on WGS 84, and `--bridge` changed no request or row.
- Odd options, numbers, CSV, file names, links and replies, and the program's output as its input.
- Dropped, cut, hung and refused requests, and Retry-After, timed as the server saw them.
- A cache of awkward place names cut at each of 3,000 bytes, one moved or changed during a run, and a
  run that was killed 176 times and ended with each of its 4,000 answers stored once.
- 16,000 logs, a cache of 2.5 million rows, and a gap of 2 million points. Each took under 4 s.

Not tried: a real Nominatim, HTTPS, a power cut, or a user other than root.

### For the owner to decide
Each of these was seen, and is as README.md or NOTES.md describes. The worst come first.
1. **A server that knows nothing wipes good labels.** If it answers "Unable to geocode" everywhere, as
   one with the wrong region loaded would, a fully labeled log is replaced by all `no_place`, with
   exit 0. With `--cache`, those answers are still used once the server is mended, for 30 days.
2. **A ride that's private only by its folder gets a public copy.** A 0644 log in a 0700 folder gave a
   0644 copy in a new 0755 `--out`. An earlier public copy also stays public if its ride is made
   private but is then skipped as unreadable.
3. **Only an unchanged ride's labels are kept.** After one row was added to a ride, an outage replaced
   all of its labels with `no_answer`. And labeling 2025/r.csv and then 2026/r.csv into one `--out`
   replaces the first ride's copy without a word.
4. **A cut in a row's last cell gives a wrong label.** `-0.1344` cut to `-0.1` at the end of the file
   was labeled 2.4 km away, with exit 0. The missing line end is a sign that could be reported.
5. **A guess can replace a label that was looked up.** An earlier log had Main, Side, Main. With
   `--bridge 1` and the middle cell failing, it became Main, Main, Main, with exit 0.
6. **`--bridge` leaves some gaps that the ticket would fill,** which is NOTES.md's open question. On a
   straight road at 50 m with `--bridge 3`, it left none of 310 gaps at 8 m of drift, and 50 of 791 at
   15 m. From a cache that was filled at 100 m, it left 8 of 240 and 101 of 478.
7. **A kept log can be far outside this run's tolerance.** A run at 10 m with one failed cell kept the
   labels of a run at 50 km. It said that it kept them, and exited 1.
8. **A server that dies after one answer costs 12 s for every later cell,** so over three hours for a
   ride of 1,000 cells.
9. **The rate can be passed in two ways.** Two runs at `--rate 2` sent 12 requests in 2.5 s. A server
   that hung for 72 s read three requests at once, at `--rate 1`.

Two small things: an answer from the same run can bridge a point however old it is, as one did after
12 s with `--cache-age 1s`. And at `--tolerance 1`, a point 0.90 m from an answer wasn't bridged, so
NOTES.md's "about 3%" leaves out the rounding to a microdegree.

## 2027-01-07, a second look
**No bug found.** This looked where the review above didn't, on the built program and a stand-in server:
- 3,446 runs with a disk error, a kill or Ctrl-C injected at one file system call, taking each call in
  turn. No original or earlier row changed, no log was half written or newly exposed, at most one
  answer was lost, and the next run finished the job.
- 500 histories of six runs, with a changing server, `--cache-cells`, `--cache-age` and `--offline`,
  and odd text in cells and places. Labels, kept logs, reports and exit codes matched a separate
  model, in the release build too.
- HTTPS with good and bad certificates, IPv6, proxy variables, a path or query in `--server`, and
  chunked, dripping and endless replies.
- Pipes as logs, closed and full outputs, limits on files, umasks, ACLs, and a run suspended for 35 s.
- 40,000 lookups in 35 s, and 200,000 columns and a cell of 80 MB in under a second each.

Still not tried: a real Nominatim, a real power cut, or a user other than root.

### For the owner to decide
Each of these was seen, and none clearly breaks a rule as README.md and NOTES.md give it. The worst
come first.
1. **Places that are filled in by hand are wiped without a word.** A run that gets answers replaces
   them. Even an `--offline` run with an empty cache wiped one whose `no_answer` had been left beside
   it, and one whose `51.5` had been saved again as `51.50`.
2. **With `--cache`, three cells that always fail can block every new ride.** The server gave 400 for
   three cells of old.csv, and answered all others. Once the rest of old.csv was cached, each run on
   `old.csv new.csv` gave up on the server, and left new.csv all `no_answer`. Without `--cache`,
   new.csv was fully labeled.
3. **Two logs joined into one file can get wrong labels.** After `lat,lon` and its rows came `lon,lat`
   and `-0.1,51.5`. The second header was marked `bad_position`, and that London point was looked up
   in the Indian Ocean, with exit 0.
4. **Two runs into one `--out` can lose labels.** An offline run's save was held up for 2 s, while
   another run labeled the same ride in full. The first then replaced that with all `no_answer`.
5. **A dying server can cost 12 s a point, and not just a cell** (limit 8 above). With six failing
   cells, each failure is forgotten before the next lap. Three laps, of 18 points in all, took 54
   requests and 210 s.
6. **A Retry-After that's a date goes by this machine's clock,** though the reply's `Date` shows the
   server's. A server that was a minute slow asked for 30 s, got seven more requests in that time,
   and two cells were left `no_answer`. One that was an hour fast asked for 10 s, and the run began a
   wait of 3,610 s.
7. **The gaps in privacy that NOTES.md names are real.** A 0644 ride whose ACL shuts out one user got a
   0644 copy with no ACL. A handle that was opened on a public cache read the rows that were added
   later. And root added rows to another user's cache, which stayed that user's.

Three small things:
- A copy of out/main by itself stops with exit 101, even for `http://`. It needs the stet-tls file
  beside it, which the build says and README.md doesn't.
- An output that's a link to another file inside `--out` stops the run with exit 3, but only after
  that log's requests. A link that leads out is refused before any.
- If a place has a line break, a power cut that loses the start of its row can leave a cache that's
  refused until it's mended. This was seen on files that were made by hand to look that way.
