# Notes

## Rules that must always hold
1. A point always falls in the same cell, and that cell contains it.
2. No label was looked up further from my point than this run's tolerance, even if it's stored or
   bridged. At its worst latitude, a cell's diagonal is no longer than that.
3. The server never gets requests faster than its rate, even when some fail and are sent again.
   The limit is a server that hangs for longer than the 30 s timeout, which may then read the
   abandoned requests together.
4. Every row of a saved log comes out, in the order that it went in, with a label or an unresolved
   marker, and a row with cells missing never gets a place.
5. A cell that the server has answered isn't asked about again while the answer is cached, and the
   count of requests saved is true.
6. My original logs are never changed, whether by a save or by the cache, and a labeled log is never
   left half written.
7. The labeled log of an unchanged ride is never replaced by one that has more `no_answer` rows. If
   it has a place, it's never replaced by one that has none.
8. Nobody else can read a new labeled log, at any moment, until I share it. A private ride's copy is
   saved private even over a shared one.
9. Nobody else can read the rows that a run adds to the cache. The limits are someone who opened the
   file while it was still public, and root using another's file.
10. However a run is killed, it loses at most the one answer that it was getting, and the next run
    can use the cache file.
11. A stored answer only labels a point if the same server gave it, less than `--cache-age` ago.
12. Bridging only ever changes a point that would have been `no_answer`, and never what's sent to
    the server or stored in the cache.
13. A known server is given up on exactly when twenty lookups in a row have each failed three times in
    a way that may pass.

## Other rules

### Requests
- Requests go one at a time. The gap of `--per` divided by `--rate` is counted from the end of the
  last request, or the start of the run, so a slow server gets less than its full rate. Runs at the
  same time don't share the rate, so split it between them.
- A reply that may have been cut off is a failure that may pass. A lookup's three failures of that
  kind are followed by waits of 2, 4 and 6 s. Redirects aren't followed.
- After any 4xx or 5xx, or a redirect that arrives whole, the next request also waits for the
  server's Retry-After, up to a day, even if the failed one isn't tried again.
- A cell that failed is `no_answer` for a minute, and is then asked about again. That lookup counts
  toward giving up too, so fewer than twenty failing cells can end a run's lookups.
- While a server isn't known, any lookup that ends in `no_answer` counts toward giving up, including a
  refusal such as a 404 and an unreadable reply. Once it's known, those start the count again, even
  if they come on a lookup's second or third attempt.
- The run says that it's giving up as soon as the third or the twentieth lookup has failed, even if
  no cell is left.
- "Sent" counts every attempt, even one that couldn't connect. "Saved" counts the points that reused
  an answer, including `no_place`, but not those that reused a failure.
- A place is "road, town", or whichever of the two the server gives, or else its `display_name`. The
  town is the first of village, town, city, hamlet and municipality that the address has.

### Reading a log
- Coordinates are read to about 15 significant digits, and rounded down to microdegrees to find the
  cell. 180° east is 180° west. The tolerance is in whole meters.
- Times aren't read or checked, and a log needn't have them.
- Headings may be in any case, and `latitude`, `longitude` and `lng` work too. One byte-order mark is
  ignored at the start of the file, and before a heading of a later header.
- A log is skipped whole, before any request for it, if it isn't UTF-8 or valid CSV, lacks or repeats
  a coordinate column, or already has `place` or `unresolved`. A later header has to be valid too, so
  it can't be wider than the first, or have a byte-order mark before a quote.
- One log at a time is held in memory, at about 550 bytes a point.

### Bridging
- Bridging measures from the spot that was really asked about, which for a stored answer needn't be
  its cell's center.
- A point that's barely within the tolerance may stay `no_answer`, since distances are rounded up in
  two ways. Lengths are rounded up as a cell's are, by up to about 3% within 60° of the equator and
  by more beyond. And each coordinate is taken at the far side of its microdegree, which adds up to
  about 16 cm in all. So at a tolerance of 1 m, a point that's 0.9 m away may not be bridged.
- A gap's length counts all of its rows, including any that are too far away to be bridged.

### Saving a labeled log
- A labeled log has its original's file name, so two logs with the same file name are refused.
- Output lines end in LF, and blank lines and a byte-order mark are dropped. Cells aren't escaped
  for a spreadsheet.
- If a log or an output can't be looked at, as when its folder is closed to you or it's a link that
  leads out of `--out`, an overwrite can't be ruled out, so the whole run is refused.
- A file whose header doesn't end in `place,unresolved` may be an original, so it's never replaced.
  One that's in the way refuses the run, or stops it at that log if it turns up later.
- The earlier labeled log is compared cell by cell, so its quoting and line ends don't matter. One
  that isn't valid CSV, or has a row of the wrong length, is replaced. It has a place if any `place`
  cell isn't blank, whatever marker is beside it.
- Runs that share an `--out` take turns to compare and save a log, by locking that folder. If it
  can't be locked, they go ahead, and rule 7 may not hold between them. On a network disk, the lock
  may only keep out runs on the same machine.
- If another program changes or removes an earlier labeled log while it's being replaced, the run may
  stop there with exit 3.
- A ride is private if its mode lacks any of the three read bits, or can't be found out, either when
  it's read or when its copy is saved. Links are followed. Folders' modes and ACLs aren't considered.
- A kept copy of a private ride has its bytes saved again with mode 0600, unless it has that already.

### The cache
- The cache file is read whole as the run starts, and a million rows take about 330 MB.
- A stored answer isn't used if either the date or the time that the run has taken says that it's
  too old, so neither a laptop's sleep nor a clock that's set back lengthens its life.
- Failed cells take up room in `--cache-cells` too. A stored answer that's pushed out, or that
  expires during a run, is asked for again and gets a new row.
- A cache's row can be read if it's UTF-8 and valid CSV, and has five cells: any server, a position,
  an RFC 3339 time, and a place that's empty or isn't blank. That goes for other servers' rows too.
  CR LF, blank lines and a byte-order mark are accepted.
- A quote that never closes counts as a cut only if it opens a row's place, and has taken in no whole
  later row. Otherwise the cache is refused. A row whose place has a line that looks like a row is
  written with every cell in quotes, so that a cut in it is still known for one.
- A cache that's only zeros, and no longer than its header, counts as empty, as a power cut leaves it.
- The cache is locked, made private, and given its header or rid of a cut row as the run starts, even
  with `--offline`. A read-only one of my own is just given mode 0600.
- `--out` is made before the cache is opened, but no other folder is made for the cache.
- If the cache is moved, replaced or added to during a run, the next answer can't be stored. The log
  that was being labeled then isn't saved.
