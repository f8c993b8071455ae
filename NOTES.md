# Notes

## Open questions
- **Which file format?** SPEC.md names none. Its "description" and "comma-separated file" are
  read as ASCII COMTRADE (IEEE C37.111 of 1991, 1999 or 2013), which is what relays save.
- **Which format for the combined record?** It's CSV, because COMTRADE can't say that an on/off
  channel wasn't being recorded, and the recordings rarely cover the same stretch of time.
- **Whose clock is right?** Nothing in the files says. The first recording on the command line
  that has a clear disturbance sets the clock.
- **Are the recordings all of one fault?** That's taken on trust, since a relay's clock can be
  years out. The report shows each correction, so that an absurd one can be seen.

## Rules that must always hold
1. I'm never told that one breaker opened before another unless the samples show it.
2. An on/off channel only ever shows the state that its relay last sampled.
3. A recording with no clear disturbance keeps its own clock, and is marked unaligned.
4. The fault is at the same moment in every aligned recording, and none is stretched.
5. Every sample is in the combined record, in real volts and amperes, and nothing is made up for a
   time that a relay didn't record.
6. Every opening that a breaker's contact recorded is reported, and no other.
7. My recordings are never overwritten, and a damaged one is refused and not guessed at.
