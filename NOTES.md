# Notes

## Open questions
- **What does the instrument's server really speak?** SPEC.md gives no protocol, so README.md defines
  one. It has never been tried against a real instrument.
- **Do windows that share an end overlap?** Taken as yes: a window includes both its ends, so
  -800..-550 beside -550..-300 is refused.
- **May a peak be reported when the gap is elsewhere in its window?** Taken as no. The gap may hide
  a taller peak or an end of the baseline, so that metal isn't measured in that scan.
- **Which baseline?** Taken as the straight line through the window's first and last readings.
- **How small may a peak be?** SPEC.md gives no detection limit, so none is applied, and a blank's
  noise is reported as a small peak.

## Rules that must always hold
1. A reported peak never spans a gap in the fetched data.
2. A peak's potential lies inside the window of the metal that it's reported for.
3. The windows never overlap. A configuration in which they do is refused.
4. A reported area is never negative.
5. Nothing goes missing silently: every gap is reported, and so is every metal that couldn't be
   measured.
6. The server is never asked faster than the chemist allowed, nor before a wait that it asked for is
   over.
