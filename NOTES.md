# Notes

## Rules that must always hold
1. A reported peak never spans a gap in the fetched data, its potential lies inside its metal's
   window, and its area is never negative.
2. The windows never overlap. A configuration in which they do is refused.
3. Nothing goes missing silently: every gap is reported, and so is every metal that couldn't be
   measured.
4. The server is never asked faster than the chemist allowed, nor before the wait in README.md's
   table is over.
5. A window is `not_measured` exactly when one of README.md's reasons applies. So no `peak` or
   `no_peak` is reported for one that dips too far or may end on a spike.
6. No reading is changed but a spike, and only with `--spike-limit`. A `peak` or `no_peak` row has a
   reason exactly when spikes were replaced in its window, and it says how many.
7. A concentration is only reported above its detection limit, from a rising line that fits. It's
   within the limit, or a fifth, of the water's own level. Water is never `below_limit` if its own
   level is more than twice the limit from 0.
8. No scan counts twice in a result. One that wasn't measured never counts as a height, and is
   counted as left out.
9. Every site and metal in a plan gets exactly one row.

## Other rules
### The command line
- `quantify` is the command only in the windows file's place, so a sample may have that name, and a
  windows file can be given as `./quantify`. Pulling's options are accepted with it, and change
  nothing.

### The files
- The windows file may have other columns, and a row of only commas is skipped. A plan and a report
  may have neither.
- Spaces at either end of a cell are dropped in the windows file and in a plan, but kept in a report.
  Names are then matched exactly, including their case. A space outside a cell's quotes, as in
  `lead, "weir, left bank"`, makes any file malformed.
- A number in a file, `--dip-limit` or `--spike-limit` goes by its value, so 0.5, 0.5000 and 5e-1 are
  the same. An exponent has up to three digits.
- A report needs all ten of its columns, in any order. One with no rows is accepted, but an empty
  file isn't.
- A report's findings and its peaks' heights, which have at most three decimals, are checked even in
  rows that the plan doesn't use. No other cell is, so a row for an unknown metal changes nothing.

### Measuring
- A window includes both its ends, so two that share an end overlap: -800..-550 beside -550..-300 is
  refused.
- If two readings are equally high above the baseline, the lower potential is the peak's top.
- A baseline that's halfway between two multiples of 0.001 nA is rounded toward the window's last
  reading.
- Samples are reported in the order given, twice if they're named twice, and scans in the server's
  order. A scan's gaps come first, and then its metals in the order of the windows file.

### The server
- `--interval` is counted from when a request was sent, however long it took to connect, and a tenth
  more (up to 1 s) is left for it to arrive.
- Runs don't share their waits. One that starts beside another, or just after it, knows nothing of
  that one's interval or Retry-After.
- A request is tried again after a 408, 429, 500, 502, 503 or 504, a broken connection, or 10 s
  without a whole answer. So is a 507 that asks for a wait that can be read, unless that's 0, or is
  until a date that's past by this machine's clock, whatever its Date says. The waits double from
  about 1 s to 30 s.
- Nothing is tried again if the answer says `x-should-retry: false`, and nor is a 429 or 503 whose
  headers are over 256 KiB or number more than 1,024.
- A run never gives up on the server: every later chunk still gets all of its attempts. By default
  that's about 12 s a chunk if the server is down, or a minute if it's silent.
- A 200 that gives no length counts as a broken connection if it's empty or its JSON is unfinished.
- A Retry-After's seconds may have a fraction, which is rounded up.
- Only an answer's first Date counts, and its letters may be in any case. An empty one is a Date that
  can't be read.
- A malformed answer isn't asked for again. One malformed scan in a sample's list, such as one with
  too large a `chunk_points`, or an id that's there twice, leaves that whole sample unmeasured.
