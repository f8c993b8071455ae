# Notes

## Open questions
None.

## Rules that must always hold
1. I'm never told that one breaker opened before another unless the samples show it, with what I say
   by hand, within README.md's limits. That outranks keeping a margin from one version to the next.
2. An on/off channel only ever shows the state that its relay last sampled.
3. A recording with no clear disturbance keeps its own clock, and is marked unaligned.
4. The fault is at the same moment in every aligned recording, and none is stretched.
5. Every reading is in the combined record, at the time that it was taken and in real volts and
   amperes, and nothing is made up for a time that a relay didn't record. That includes a pause, as
   README.md defines one.
6. Every opening that a breaker's contact recorded is reported, and no other.
7. My recordings are never overwritten, and a damaged one is refused and not guessed at.
8. A recording with two beginnings keeps its own clock, is marked unaligned, and never sets the
   others' clock, within the limit in README.md's "Two beginnings".
9. A fault that starts at once isn't taken for two, at any angle, DC offset or sample rate. The known
   exceptions are under "Other rules".
10. A recording that shows only a fault's end, or only one of two buses being cut, keeps its own clock,
    is marked unaligned, and never sets the others' clock. That's so with one set of voltages or more.
    It takes two phases or more in the set that recovers, with no neutral's recorded in reverse, and no
    harmonics of a few percent at under 12 samples a cycle. With no currents, a supply that's cut has to
    stop, or run down by 5% a cycle or more.
11. A plain fault's beginning is never called a breaker opening, at four or more samples a cycle. That
    takes the same as rule 10. Where no current rises, the voltages also have to fall by 5% or lose
    their balance, and if they fall under a tenth, to hold steady and be seen to come back. A
    large stray reading just before a sag can also make it look like an opening.
12. Adding a trip coil's or a battery's channel to a recording of an AC supply never changes the
    report, within the limits in README.md's "Trip coils and batteries".
13. A sample file with both rates and a pause, as README.md defines one, is refused. One whose
    timestamps agree with its rates, to the timestamps' unit, is never refused for that.
14. If what I say by hand is true, so is every known order, Order place, Earliest and Latest, within
    README.md's limits.
15. The report shows everything that I placed by hand.
16. The rules that leave a recording unaligned or without an order, such as 3, 8 and 10, give way only
    to `--fault` and `--clock`. My word stands, even against what the samples show.
17. A name or a time on the line that `--first` adds is exactly as it is in the table.
18. The rest of the report, the combined record and the exit status are the same with `--first` as
    without it.
19. `--first` names no breaker if any, even the top row's, was already open when its recording began,
    unless that recording is aligned and its first sample is at or before the start of its margin.
20. Readings with decimals get the same report and record as the same counts written whole, with a
    multiplier that much smaller.
21. If a phase's voltage falls by 15% or more, for a cycle or longer, after three steady cycles, the
    recording is never aligned on a later stage, within the limits in README.md's "A fault that spreads".

## Other rules
- The recordings are trusted to be of one fault, since a relay's clock can be years out.
- A change is clear if it differs from the cycle before by a tenth of the steady peak and ten times
  the noise, for a third of a cycle. It needs about two steady cycles before it, and one after.
- If something began too near a recording's start, and a later stage would have been aligned, the
  reason given is that its samples don't show when the disturbance began. So it is if a voltage had
  already fallen by about a tenth, or a current had doubled, for two thirds of a cycle.
- A supply that's measured to be from 0.15% to 5% off the line frequency is also searched by its own
  cycle. That finding is the one used, unless the line frequency's gave the same beginning.
- Only channels in volts or amperes are searched. Other units are scaled and copied. That includes
  "MV", which could mean mega or milli.
- Readings on one side of zero are noise if they stay within seven counts. They're also noise if they
  don't repeat from cycle to cycle, and stay within about nine standard deviations of the channel's
  noise and ten times the peak of its first two cycles. So an idle channel is DC.
- If a channel holds over half its peak for a whole cycle, then up to a twentieth of that peak on the
  other side of zero is noise too, and so is one stray reading there.
- A recording is also unaligned if its first change is current stopping or voltage recovering, if the
  start can't be placed within two cycles, or if it has no line frequency.
- Voltages recover if they rise by 5% together while none falls, or if the phases come back into
  balance. Phases that lose their balance show a fault. A neutral's voltage, which is one under 15% of
  three balanced phases, shows neither by itself. Nor does a channel of seven counts or fewer.
- Four voltages or more are sorted into sets of three phases, or else two, by which of them balance
  before the change or after it. Their names and order play no part. Any that are left over are judged
  together, unless they're cut.
- One set's recovery makes an opening, unless another that was over ten times its size sags, as when a
  dead cable is closed onto a fault. Failing that, a rising current or any set's sag is a beginning, even
  if another set is cut.
- A relay with fewer than two phase voltages takes a falling voltage for a beginning, and a rising one
  for an end. Failing those, a rising current is a beginning.
- Voltages that fall under a tenth, while no current rises, are a close fault only if at least a
  hundredth is left, holds steady, and comes back within the recording. Otherwise the supply was cut.
- A breaker's closing is a disturbance, whatever its contact shows, since the cable may be faulted.
- In the cycle after the rate changes, a change doesn't count if it's only in the harmonics, in a
  neutral's voltage that stays small, or under a twentieth of the largest voltage in its set of three
  phases, or else in the relay.
- A rise in the rate is read from the samples' times, so it counts in a file that has only timestamps.
  It has to hold for two gaps on each side, and shorten them by over a microsecond, or by a tenth if
  they're uneven. The last slow sample is the one that ends the last slow gap, at its time without skew.
- Two beginnings is given only if no other reason applies, but for a margin that spans a rise in the
  rate, which comes last. A larger current comes before a sag.
- At four samples a cycle, a plain fault whose voltage sags but whose current happens to be unchanged
  at both of its first two samples is taken for two. Missed readings, noise or a ringing bus can
  also hide a sag's start, so that the fault is taken for two, in up to about 2 recordings in 1,000.
- A later sag is the first clear change in any voltage, if one of those that changed is 5% lower over
  the next cycle. A voltage that dips under a tenth at the first disturbance is still steady, but the
  sag has to be three times that dip.
- After the first disturbance, a breaker cut the supply if the voltages that changed fall under a
  tenth, or keep falling by 5% a cycle or more and never recover, and the current falls to a third, or
  is under a tenth of the first disturbance's. A voltage that drops and then runs down more slowly is
  a sag, as is one that collapses while current flows. One that falls in a recording's last half cycle
  is taken as cut.
- Two openings in one recording have a known order if they're in different samples.
- Every opening is listed, including a reclose's or a bouncing contact's. A breaker whose 52A and 52B
  are both recorded is listed once for each.
- `--first` names the top row only if it's known to come before every other row of every table. So a
  breaker whose 52A and 52B change in the same sample gives "not known", as they may be two breakers'.
- A trip signal isn't an opening, and a bare name such as "CB1" isn't guessed at. Nor is one that's
  negated or contradicts itself, such as "/CB CLOSED" or "52A OPEN".
- A recording is named after its file, or by its path if two share a name. A relay's second channel
  of one name gets " #2".
- A NAME or OTHER matches in case too, and may hold `=` or `,`. One that fits two recordings is refused
  with 1, as is a NAME=OTHER that can be read as two different pairs. An empty one is malformed.
- MS and TIME have digits on both sides of any point, and no sign. TIME has every leading zero, no time
  zone and no 60th second.
- A recording is refused as the NAME of two options even if they say the same.
- Two margins that only touch share a moment. A TIME's 60 s are measured from the samples without skew.
- The table that tied, unaligned recordings share stands where OTHER's would. Its heading names them
  all, even those with no opening.
- Times are kept to the microsecond, so a rate above 1 MHz is refused. Time zones are ignored, and a
  two-digit year is from 1970 to 2069.
- Sample rates time the samples, and timestamps do only if there's no rate. After a change of rate,
  the first gap is the new rate's, unless the timestamps show the old one's.
- Timestamps are wrong throughout if no gap, apart from those at a change of rate, is within 2% of its
  rate's. Only a file's first pause is named.
- A coarse step that meets the definition of a pause is refused as one.
- Each different skew in a recording adds a row for every sample, in which the other channels are
  interpolated or held. A row after the relay's last sample has none of its on/off states.
- A missed reading (blank, 99999 or 999999, by the revision) leaves its channel empty between the
  readings on either side.
- A byte-order mark at the start of either file is skipped.
- A 1991 description has no transformer ratios, so its values are taken as primary.
- A sample file is refused if it has too few or too many samples, or they're out of sequence. Binary
  COMTRADE is refused. One refused input stops the run, and nothing is written.
- The output replaces an existing file, but never an input or any file named .cfg or .dat, even
  through a link.
- If nothing is aligned, the record's seconds count from its first row.
- A count is one unit of the last decimal place that any of a channel's readings needs, up to 15
  places. Zeros at the end aren't needed, so a channel of `1.880` and `1.890` alone counts in hundredths.
- Values are rounded to seven digits of the channel's peak, or a tenth of a count if that's finer.
