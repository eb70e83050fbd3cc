# Notes

## Rules that must always hold
1. A reported peak never spans a gap in the fetched data.
2. A peak's potential lies inside the window of the metal that it's reported for.
3. The windows never overlap. A configuration in which they do is refused.
4. A reported area is never negative.
5. Nothing goes missing silently: every gap is reported, and so is every metal that couldn't be
   measured.
6. The server is never asked faster than the chemist allowed, nor before a wait that it asked for is
   over. A wait of more than a day is cut to a day. A Retry-After that can't be read counts as 30 s,
   and so does an answer that's known to be a 429 or a 503 but whose headers can't be read. Any
   other answer whose headers can't be read asks for no wait, even a 429 whose headers are cut off
   or ambiguous. README.md says which those are. Beside a Date that can't be read, a wait until a
   date lasts at least 30 s.
7. No `peak` or `no_peak` is reported for a window that dips too far, by README.md's rule, and no
   other window is refused for its dip. With `--spike-limit`, that goes by the new readings.
8. A concentration is only reported above its detection limit, from a rising line that fits. It's
   within the limit, or a fifth, of the water's own level. Water is never `below_limit` if its own
   level is more than twice the limit from 0.
9. No scan counts twice in a result. One that wasn't measured never counts as a height, and is
   counted as left out.
10. Every site and metal in a plan gets exactly one row.
11. Without `--spike-limit`, every reading is measured as it was fetched, and no `peak` or `no_peak`
    row has a reason.
12. With it, only spikes are replaced, and a `peak` or `no_peak` row always says how many were in
    its window. An empty reason means none.
13. With it, no `peak` or `no_peak` is reported for a window that may end on a spike, by README.md's
    rule, and no other window is refused for that.

## Other rules
- The server's protocol is the one in README.md.
- A pulled report has no detection limit, so a blank's noise is a small peak there. Only `quantify`
  applies one.
- The detection limit follows only the blanks' own dilution, and never the water's.
- A window includes both its ends, so two that share an end overlap: -800..-550 beside -550..-300 is
  refused.
- A gap anywhere in a window leaves its metal unmeasured in that scan, since it may hide a taller
  peak or an end of the baseline.
- The baseline is always a straight line, through the window's first and last readings.
- A run never gives up on the server: every later chunk still gets all of its attempts. By default
  that's about 12 s a chunk if the server is down, or a minute if it's silent.
- Runs don't share their waits. One that starts beside another, or just after it, knows nothing of
  that one's interval or Retry-After.
- A metal may be left out of the windows file, and is then left out of the report. It can't be
  listed twice, and the file needs at least one window.
- If two readings are equally high above the baseline, the lower potential is the peak's top.
- A baseline that's halfway between two multiples of 0.001 nA is rounded toward the window's last
  reading.
- `--dip-limit` and `--spike-limit` go by their values, as a window's ends do, so 0.5000 and 5e-1
  both mean 0.5.
- A `not_measured` row gives only its own reason, even if its window held spikes.
- Only a window's tallest peak is reported. Another that's parted from it by a return to the
  baseline adds nothing to its area.
- A gap outside every window is still reported, and still makes the exit code 1.
- A request is tried again after a 408, 429, 500, 502, 503 or 504, a broken connection, or 10 s
  without a whole answer, and after a 507 that asks for a wait that can be read. It isn't if the
  answer says `x-should-retry: false`, or after a 429 or 503 whose headers are over 256 KiB or
  number more than 1,024. The waits double from about 1 s to 30 s.
- A 507 isn't tried again if its wait is 0, or is until a date that's past by this machine's clock,
  whatever its Date says. The next request is still held back as for any other answer.
- A 200 that gives no length counts as a broken connection if it's empty or its JSON is unfinished.
- A Retry-After's seconds may have a fraction, which is rounded up.
- Only an answer's first Date counts, and its letters may be in any case. An empty one is a Date that
  can't be read.
- A malformed answer isn't asked for again. None of a malformed chunk is used, and one malformed
  scan in a sample's list, or an id that's there twice, leaves that whole sample unmeasured.
- A sample whose scans can't be listed, or that has none, gets a `not_measured` row for each metal.
- Samples are reported in the order given, twice if they're named twice, and scans in the server's
  order. A scan's gaps come first, and then its metals in the order of the windows file.
- `--interval` is counted from when a request was sent, however long it took to connect, and a tenth
  more (up to 1 s) is left for it to arrive.
- `quantify` is the command only in the windows file's place, so a sample may have that name.
  Pulling's options are accepted with it, and change nothing.
- Spaces at either end of a cell are dropped, in a plan and in the windows file. But a space outside
  a cell's quotes, as in `lead, "weir, left bank"`, makes the file malformed.
- Sites and samples are otherwise matched exactly, including their case. A plan's row of only commas
  has an empty site, and is refused.
- A plan's numbers go by their value, so 1, 1.0000 and 1e0 are the same amount or dilution. An
  exponent has up to three digits, there and in the windows file.
- A report needs all ten of its columns, in any order. One with no rows is accepted, but an empty
  file isn't.
- Every row of a report needs a known finding, and every `peak` a height with at most three
  decimals, even if the plan doesn't use it. No other cell is checked, so a row for an unknown metal
  changes nothing.
