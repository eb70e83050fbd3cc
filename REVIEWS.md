# Reviews

## 2027-01-07, at 78eaf08
I found three small bugs. None gives a wrong height, area or concentration.

I ran the built tool against a real server on the loopback address, and tried:
- 3,000 generated scans with gaps, ties, spikes and fractional steps. All 12,000 of their metals'
  rows matched a model written for this review, and about 2,400 of those were `peak` or `no_peak`.
- About 70 odd answers: throttled, slow, reset, endless, cut off, redirected, and at the 16 MiB
  limit. Also odd sample names, addresses, options and windows files, and stopping a run by a signal.
- `quantify` with a report that's repeated, joined to itself, linked, piped or cut at every byte,
  with swapped files, a byte order mark, odd names and numbers, and a full disk.
- Size. The largest scan with every other reading lost takes 8 s and 2.3 GB. A report of 5,000,000
  rows takes 3 s, and a plan of 50,000 sites 0.3 s.

### Bugs
1. **A wait until a date is skipped if the server's clock is slow and its Date isn't in GMT's form.**
   - Input: it's 14:00:00 here, and the server's clock is an hour slow. A chunk gets a 429 with
     `Date: Thu, 07 Jan 2027 13:00:00 -0000` and `Retry-After: Thu, 07 Jan 2027 13:00:20 GMT`.
     Python's `email.utils.formatdate()` writes such a Date. One that ends in `UTC` does the same.
   - Right: no request for at least 20 s. NOTES.md's rule 6 says never to ask before a wait is over,
     and it only allows this machine's clock when there's no Date.
   - Got: the next request came 0.7 s later, sooner than after a 429 that names no wait. With `GMT`
     in the Date, it came after 20 s.
2. **A dilution or a window's end is refused if its exponent has no minus sign.**
   - Input: README.md's plan with a `dilution` of `1e0`, `1e1` or a spreadsheet's `1.00E+03`. Or the
     window `lead,-5e2,-440`.
   - Right: they mean 1, 10, 1000 and -500. NOTES.md says that a plan's numbers and a window's ends
     go by their value, and gives `1e0` as its example.
   - Got: exit 2, with `dilution: must be a number with at most 3 decimal places, on line 2`, and
     the same for `from_mv`. Yet `10e-1` is accepted as a dilution, and `1e1` as `added_ug_l`,
     `--dip-limit` or `--spike-limit`.
3. **An answer with very many headers counts as unreadable, though it's well under 256 KiB.** A real
   server is unlikely to send one.
   - Input: a 429 with `Retry-After: 45` and 3,000 short headers, which is 32 KB in all.
   - Right: a wait of 45 s, and then another attempt. README.md's only limit on headers is 256 KiB.
   - Got: the next request came after 30 s, and the chunk wasn't asked for again. It became a gap,
     `the server's answer was too large`. A good 200 is lost too, with 1,024 extra headers but not
     with 1,000.

### For the owner to decide
Each of these follows the rules as they're written, but could hurt a user. I saw each happen. The
bell curves are in lead's window of -555 to -320 mV.

No document warns of these:
- **A background that arches upward is reported as metal.** Currents of 100 − 0.002 × (mV + 440)² nA,
  with no lead at all, give a 27.376 nA `peak` and exit 0. A 20 nA peak on them reads 47.360. Nothing
  dips, and README.md only warns of reading low. Should it warn of reading high?
- **One low reading at a window's end can make a wide false peak, even with `--spike-limit 5`.**
  -40, 0, 0, 0, 0, 0, 0 gives a 33.333 nA `peak` with no reason. The exit code is 0 if the -40 is the
  scan's first reading. If a gap lies just before it, that's 1, and it's NOTES.md's open question.
  Should such a window be `not_measured`?
- **A report that's cut at the end of a row passes for a whole one.** A pull that's stopped leaves
  one. If every sample still has a scan, `quantify` gives `left_out` 0 and exit 0: 2.000 µg/L where
  the whole report gave 1.938. Only `scans` shows it. Should a report mark its end?

README.md or NOTES.md gives these, but the run itself doesn't warn, and exits with 0:
- **A rerun can't withdraw a height.** If a first pull gave a `peak`, and a rerun with a stricter
  `--dip-limit` says `not_measured`, `quantify` uses the first height, with `left_out` 0.
- **Another day's water replaces this one's if the sample names and scan ids are the same.** README's
  `found,2.000` became `below_limit` when such a report was named after it. Should two different
  heights for one scan be reported?
- **Spikes that are wide or close together still pass for a peak.** With `--spike-limit 5`, both
  0, 40, 40, 0 and 0, 40, 0, 40, 0 give a 40 nA `peak`. Only the second has a reason.
- **A peak that's cut off at both ends reads very low.** 120 nA with σ = 200 mV reads 18.867.
- **The detection limit can be far too low.** Three `no_peak` blanks give 0.001, so a 0.05 nA bump is
  `found`. Water that's diluted tenfold keeps the undiluted blanks' limit, 0.300 and not 3.000.
- **Some waits are still lost.** `Retry-After: 5` was followed by a request within 1 s when it was in
  a 429 whose headers were cut off or had two lengths, or in a redirect whose body broke off.
  `Retry-After: 60s` gets 30 s.

## 2027-01-07, at fbb3820
I found one small bug, which refuses a file and gives no wrong number. The code hasn't changed since
the review above, so its three bugs are still open.

I looked where that review didn't, with the built tool and a real server on the loopback address:
- About 75 more answers: interim, folded, chunked and compressed ones, trailers, errors whose bodies
  stall, odd JSON, and 150,000 scans in a list. Each of 40 failing chunks got all its attempts.
- Runs of 40,000 requests over http and 10,000 over https, in which memory and open files stayed
  level. Also pausing a run for 15 s, killing its TLS helper, and an untrusted certificate.
- Closed, full and nonblocking outputs, and a reader that stalls for two minutes.
- Plans, windows and reports with a spreadsheet's line endings, quotes, encodings and empty rows, and
  16 odd sample names carried from a pull into `quantify`.
- `quantify` with 5,000 reports (0.6 s), 200,000 samples for one site (0.4 s), and 2,000 sites that
  share 20,000 blank scans (3 s).
- A scan that changes during its pull, clipped and crowded peaks, and poorly chosen additions.

### Bugs
1. **Spaces around a quoted cell aren't dropped, so the plan or the windows file is refused.**
   - Input: README.md's example, with the plan's header `metal, site, sample, added_ug_l` and rows
     like `lead, "weir, left bank", blanks, blank`. That site needs its quotes, for its comma.
   - Right: `"weir, left bank",lead,found,2.000,…`, as it gives with no space before the quote.
     NOTES.md says that spaces around a plan's cells are dropped, as in the windows file.
   - Got: exit 2, with `an unquoted cell contains a quote, on line 2 (put the whole cell in quotes,
     …)`, though it's in quotes already. A space after the closing quote is refused too, and so is the
     window `"lead", "-500", "-440"`.

### For the owner to decide
Each of these follows the rules as they're written, and I saw each happen. No document warns of
them. All but the last two exit with 0, and give no reason. Lead's window is -555 to -320 mV.

- **Large additions can make polluted water `below_limit`, though r² looks good.** Take README.md's
  blanks of 1, 2 and 3 nA and its water of 22 nA, with additions of 100 and 200 µg/L. Heights of 1022
  and 2022 give `found,2.000`. If the first is 7% low, at 950, it's `below_limit` with a limit of
  0.300 and r² 0.9983, though the water is 20 standard deviations above the blanks. At 1100 it's
  `found,4.600`. Should a line that misses the water's own height be refused?
- **Contaminated blanks make the water `below_limit`.** With blanks of 30, 31 and 32 nA, README.md's
  example works out at -0.9 µg/L, and is reported as below 0.300. Only `blank_ug_l`, at 3.100, hints
  at it. Should a concentration that's far below 0 be `not_quantified`?
- **A scan that's replaced on the server during its pull is spliced.** If a 20 nA peak at -420 mV
  becomes 120 nA from the chunk that starts at -400 mV, the row says 72.784 nA at -400 mV, which is
  true of neither. The protocol can't show this. Should README.md require that a scan never changes?
- **A peak that's clipped by the instrument's range reads low.** 300 nA at -440 mV (σ = 20 mV), cut
  off flat at 100 nA, gives 100.000 nA at -468 mV. Should a flat top be reported?
- **`quantify` doesn't check that its heights are of the same peak.** The water's top at -340 mV and
  the additions' at -440 mV still give `found,2.000`. A pull takes a window's tallest peak, so
  another substance can stand in for the metal. Should tops that are far apart be reported?
- **A `chunk_points` over 20,000,001 leaves the whole sample unmeasured,** as malformed, with exit 1.
  A server might write 2147483647 for "one chunk". README.md's protocol gives no such limit.
- **The tool doesn't start if it's copied without the stet-tls file that's built beside it.** Even
  `quantify` and `--help` stop, with exit 101 and a clear message. README.md doesn't mention the file.

One more wait is lost, beside those above. A whole 429 with `Retry-After: 5` and a Transfer-Encoding
of `identity` or `gzip, chunked` was followed by a request within 0.6 s. README.md's "ambiguous"
headers may be meant to cover that.
