# Notes

## Open questions
None.

## Rules that must always hold
1. A point always falls in the same cell, and that cell contains it.
2. No label was looked up further from my point than the tolerance that I gave: even at its worst
   latitude, a cell's diagonal is no longer than that.
3. The server never gets requests faster than its rate, even when some fail and are sent again.
   The limit is a server that hangs for longer than the 30 s timeout, which may then read the
   abandoned requests together.
4. Every row of a saved log comes out, in the order that it went in, with a label or an unresolved
   marker, and a row with cells missing never gets a place.
5. A cell that the server has answered isn't asked about again while the answer is cached, and the
   count of requests saved is true.
6. My original logs are never changed, and a labeled log is never left half written.
7. A failing server never leaves me with a labeled log of an unchanged ride that has more
   `no_answer` rows than the one I had.
8. Nobody else can read a new labeled log, at any moment, until I share it. A private ride's copy is
   saved private even over a shared one.
9. However a run is killed, it loses at most the one answer that it was getting, and the next run can
   use the cache file.
10. A stored answer only labels a point if the same server gave it, less than `--cache-age` ago, for
    a spot within this run's tolerance.
11. The cache never changes my originals, and nobody else can read the rows that a run adds. The
    limits are someone who opened the file while it was still public, and root using another's file.
12. Bridging only ever changes a point that would have been `no_answer`.
13. Bridging never changes what's sent to the server, or what's stored in the cache.
14. A labeled log that has a place is never replaced by one of the same, unchanged ride that has none.
15. A known server is given up on exactly when twenty lookups in a row have each failed three times in
    a way that may pass.

## Other rules
- Requests go one at a time. The gap of `--per` divided by `--rate` is counted from the end of the
  last request, or the start of the run, so a slow server gets less than its full rate.
- Runs at the same time don't share the rate. Split it between them.
- Runs that share an `--out` take turns to compare and save a log, by locking that folder, and wait
  for as long as that takes. If it can't be locked, they go ahead, and rules 7 and 14 may not hold
  between them. On a network disk, the lock may only keep out runs on the same machine.
- A request times out after 30 s. If it fails in a way that may pass, such as a timeout, a 429, a 5xx
  or a reply that may have been cut off, it's tried three times in all. The failures are followed by
  waits of 2, 4 and 6 s. Redirects aren't followed.
- After any 4xx or 5xx, or a redirect that arrives whole, the next request also waits for the
  server's Retry-After, up to a day, even if the failed one isn't tried again.
- A cell that failed is `no_answer` for a minute, and is then asked about again.
- While a server isn't known, any lookup that ends in `no_answer` counts toward giving up, including a
  refusal such as a 404 and an unreadable reply. Once it's known, those start the count again, even
  if they come on a lookup's second or third attempt.
- A cell's second lookup counts toward giving up like any other, so fewer than twenty failing cells
  can end a run's lookups if the ride keeps coming back to them. The run says that it's giving up as
  soon as the third or the twentieth has failed, even if no cell is left.
- "Sent" counts every attempt, even one that couldn't connect. "Saved" counts the points that reused
  an answer, including `no_place`, but not those that reused a failure.
- A place is "road, town", or whichever of the two the server gives, or else its `display_name`. The
  town is the first of village, town, city, hamlet and municipality that the address has.
- Coordinates are read to about 15 significant digits, and rounded down to microdegrees to find the
  cell. 180° east is 180° west.
- The tolerance is in whole meters, and bounds the distance to the spot that's asked about. The place
  that the server names is the nearest to that spot, and may be further away.
- Times aren't read or checked, and a log needn't have them.
- Headings may be in any case, and `latitude`, `longitude` and `lng` work too.
- A log is skipped whole, before any request for it, if it isn't UTF-8 or valid CSV, has a row with
  too many cells, lacks or repeats a coordinate column, or already has `place` or `unresolved`.
- A later header that's wider than the first, or has a byte-order mark before a quote, skips the log
  as any such row does, even if its coordinates are in the same columns.
- If a log or an output can't be looked at, as when its folder is closed to you or it's a link that
  leads out of `--out`, an overwrite can't be ruled out, so the whole run is refused.
- A labeled log has its original's file name, and replaces an earlier labeled log of that name in
  `--out`, unless that's kept as README.md says. Two logs with the same file name are refused.
- The earlier labeled log is compared cell by cell, so its quoting and line ends don't matter. One
  that isn't valid CSV, or has a row of the wrong length, is replaced. It has a place if any `place`
  cell isn't blank, whatever marker is beside it.
- A file whose header doesn't end in `place,unresolved` may be an original, so it's never replaced.
  One that's in the way refuses the run, or stops it at that log if it turns up later.
- A ride is private if its mode lacks any of the three read bits, or can't be found out, either when
  it's read or when its copy is saved. Links are followed. Folders' modes and ACLs aren't considered.
- If another program changes or removes an earlier labeled log while it's being replaced, the run may
  stop there with exit 3.
- A kept copy of a private ride has its bytes saved again with mode 0600, unless it has that already.
- Output lines end in LF, and blank lines and a byte-order mark are dropped. Cells aren't escaped
  for a spreadsheet.
- One log at a time is held in memory, at about 550 bytes a point. The cache file is read whole as
  the run starts, and a million rows take about 330 MB.
- A stored answer isn't used if either the date or the time that the run has taken says that it's
  too old, so neither a laptop's sleep nor a clock that's set back lengthens its life.
- Failed cells take up room in `--cache-cells` too. A stored answer that's pushed out, or that
  expires during a run, is asked for again and gets a new row.
- A cache's row can be read if it's UTF-8 and valid CSV, and has five cells: any server, a position,
  an RFC 3339 time, and a place that's empty or isn't blank. That goes for other servers' rows too.
  CR LF, blank lines and a byte-order mark are accepted.
- A quote that never closes counts as a cut only if it opens a row's place, and has taken in no whole
  later row. Otherwise the cache is refused. A row whose place has a line that looks like a row is
  written with every cell in quotes, so that a cut in it is still known for one.
- A cache that's only zeros, and no longer than its header, counts as empty, as a power cut leaves it.
- The cache is locked, made private, and given its header or rid of a cut row as the run starts, even
  with `--offline`. So one that can't be written or made private refuses the run. A read-only one of
  my own is just given mode 0600.
- `--out` is made before the cache is opened, but no other folder is made for the cache.
- If the cache is moved, replaced or added to during a run, the next answer can't be stored. The log
  that was being labeled then isn't saved.
- Bridging measures from the spot that was really asked about, which for a stored answer needn't be
  its cell's center. Distances are rounded up as a cell's are, by up to about 3% within 60° of the
  equator and by more beyond, so a point that's barely within the tolerance may stay `no_answer`.
- A gap's length counts all of its rows, including any that are too far away to be bridged.
- A `--bridge` that doesn't fit in 64 bits is refused, like any other option's number.
