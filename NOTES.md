# Notes

## Open questions
- **Which server?** SPEC.md names no protocol. The command speaks Nominatim's `/reverse`, the usual
  geocoder to host yourself.
- **Which log format?** SPEC.md names none. Logs are CSV, and GPX or FIT has to be converted first.
- **What does the tolerance bound?** It bounds the distance from a point to the spot that the server
  was asked about. The server names whatever is nearest to that spot, and in empty country that can
  be further away, as it would be for the point itself.

## Rules that must always hold
1. A point always falls in the same cell, and that cell contains it.
2. No label was looked up further from my point than the tolerance that I gave: even at its worst
   latitude, a cell's diagonal is no longer than that.
3. The server never gets requests faster than its rate, even when some fail and are sent again.
4. Every point comes out, in the order that it went in, with a label or an unresolved marker.
5. A cell that the server has answered isn't asked about again while the answer is cached, and the
   count of requests saved is true.
6. My original logs are never changed, and a labeled log is never left half written.
