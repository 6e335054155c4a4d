# Reviews

## 2027-01-07, after `--bridge`
**No bug found.** These were tried on the built program, against a stand-in server:
- 400 random rides at 1 m to 100 km, by the poles, the equator and the date line, with failing cells.
  Labels and bridges matched a separate model on WGS 84, and `--bridge` changed no request or row.
- Odd options, numbers, CSV, file names, links and replies, and the program's output as its input.
- Dropped, cut, hung and refused requests, and Retry-After, timed as the server saw them.
- A cache of awkward place names cut at each of 3,000 bytes, one moved or changed during a run, and a
  run that was killed 176 times and ended with each of its 4,000 answers stored once.
- 16,000 logs, a cache of 2.5 million rows, and a gap of 2 million points. Each took under 4 s.

Not tried: a real Nominatim, HTTPS, a power cut, or a user other than root.

### For the owner to decide
Each of these was seen, and is as README.md or NOTES.md describes. The worst come first.
1. **A server that knows nothing wipes good labels.** If it answers "Unable to geocode" everywhere, as
   one with the wrong region loaded would, a fully labeled log is replaced by all `no_place`, with
   exit 0. With `--cache`, those answers are still used once the server is mended, for 30 days.
2. **A ride that's private only by its folder gets a public copy.** A 0644 log in a 0700 folder gave a
   0644 copy in a new 0755 `--out`. An earlier public copy also stays public if its ride is made
   private but is then skipped as unreadable.
3. **Only an unchanged ride's labels are kept.** After one row was added to a ride, an outage replaced
   all of its labels with `no_answer`. And labeling 2025/r.csv and then 2026/r.csv into one `--out`
   replaces the first ride's copy without a word.
4. **A cut in a row's last cell gives a wrong label.** `-0.1344` cut to `-0.1` at the end of the file
   was labeled 2.4 km away, with exit 0. The missing line end is a sign that could be reported.
5. **A guess can replace a label that was looked up.** An earlier log had Main, Side, Main. With
   `--bridge 1` and the middle cell failing, it became Main, Main, Main, with exit 0.
6. **`--bridge` leaves some gaps that the ticket would fill,** which is NOTES.md's open question. On a
   straight road at 50 m with `--bridge 3`, it left none of 310 gaps at 8 m of drift, and 50 of 791 at
   15 m. From a cache that was filled at 100 m, it left 8 of 240 and 101 of 478.
7. **A kept log can be far outside this run's tolerance.** A run at 10 m with one failed cell kept the
   labels of a run at 50 km. It said that it kept them, and exited 1.
8. **A server that dies after one answer costs 12 s for every later cell,** so over three hours for a
   ride of 1,000 cells.
9. **The rate can be passed in two ways.** Two runs at `--rate 2` sent 12 requests in 2.5 s. A server
   that hung for 72 s read three requests at once, at `--rate 1`.

Two small things: an answer from the same run can bridge a point however old it is, as one did after
12 s with `--cache-age 1s`. And at `--tolerance 1`, a point 0.90 m from an answer wasn't bridged, so
NOTES.md's "about 3%" leaves out the rounding to a microdegree.
