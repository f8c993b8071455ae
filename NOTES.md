# Notes

## Open questions
- **Which file format?** SPEC.md names none. Its "description" and "comma-separated file" are
  read as ASCII COMTRADE (IEEE C37.111 of 1991, 1999 or 2013), which is what relays save.
- **Which format for the combined record?** It's CSV, because COMTRADE can't say that an on/off
  channel wasn't being recorded, and the recordings rarely cover the same stretch of time.
- **Whose clock is right?** Nothing in the files says. The first recording on the command line
  that has a clear disturbance sets the clock.
- **Are the recordings all of one fault?** That's taken on trust, since a relay's clock can be
  years out. The report shows each correction, so that an absurd one can be seen.
- **Two beginnings, or one, where the samples can't tell?** Both "a plain fault stays aligned" and
  "half a cycle apart is two" can't hold exactly, since a beginning falls between samples. So the half
  cycle is good to about a sample either way, or three at under 16 samples a cycle. And at four
  samples a cycle, a plain fault whose voltage sags but whose current happens to be unchanged at
  both of its first two samples is taken for two.

## Rules that must always hold
1. I'm never told that one breaker opened before another unless the samples show it, within
   README.md's limit on two beginnings.
2. An on/off channel only ever shows the state that its relay last sampled.
3. A recording with no clear disturbance keeps its own clock, and is marked unaligned.
4. The fault is at the same moment in every aligned recording, and none is stretched.
5. Every sample is in the combined record, in real volts and amperes, and nothing is made up for a
   time that a relay didn't record.
6. Every opening that a breaker's contact recorded is reported, and no other.
7. My recordings are never overwritten, and a damaged one is refused and not guessed at.
8. A recording with two beginnings keeps its own clock, is marked unaligned, and never sets the
   others' clock.
9. A fault that starts at once isn't taken for two, at any angle, DC offset or sample rate.

## Other rules
- A change is clear if it differs from the cycle before by a tenth of the steady peak and ten times
  the noise, for a third of a cycle. It needs about two steady cycles before it, and one after.
- Only channels in volts or amperes are searched. Other units are scaled and copied. That includes
  "MV", which could mean mega or milli.
- A recording is also unaligned if its first change is current stopping or voltage recovering, if the
  start can't be placed within two cycles, or if it has no line frequency.
- Those reasons come before two beginnings, and a larger current comes before a sag.
- A later sag is the first clear change in any voltage, if one of those that changed is 5% lower over
  the next cycle. A voltage that dips under a tenth at the first disturbance is still steady, but the
  sag has to be three times that dip.
- A breaker cut the supply if the voltages that changed fall under a tenth, or keep falling and never
  recover, and the current falls to a third, or is under a tenth of the first disturbance's. A voltage
  that collapses while current flows is a sag. One that falls in a recording's last half cycle is
  taken as cut.
- Two openings in one recording have a known order if they're in different samples.
- Every opening is listed, including a reclose's or a bouncing contact's. A breaker whose 52A and 52B
  are both recorded is listed once for each.
- A trip signal isn't an opening, and a bare name such as "CB1" isn't guessed at.
- A recording is named after its file, or by its path if two share a name. A relay's second channel
  of one name gets " #2".
- Times are kept to the microsecond, so a rate above 1 MHz is refused. Time zones are ignored, and a
  two-digit year is from 1970 to 2069.
- Sample rates time the samples, and timestamps do only if there's no rate. After a change of rate,
  the first gap is the new rate's, unless the timestamps show the old one's.
- A channel's skew is applied. A missed reading (blank, 99999 or 999999, by the revision) leaves its
  channel empty between the readings on either side.
- A 1991 description has no transformer ratios, so its values are taken as primary.
- A sample file is refused if it has too few or too many samples, or they're out of sequence. Binary
  COMTRADE is refused. One refused input stops the run, and nothing is written.
- The output replaces an existing file, but never an input or any file named .cfg or .dat.
- If nothing is aligned, the record's seconds count from the earliest sample.
- Values are rounded to seven digits of the channel's peak, or a tenth of a count if that's finer.
