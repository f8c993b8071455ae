# Notes

## Rules that must always hold
Their only known exceptions are README.md's limits.
1. I'm never told that one breaker opened before another unless the samples show it, with what I say
   by hand. If that's true, so is every known order, Order place, Earliest and Latest. This outranks
   keeping a margin from one version to the next.
2. Every opening that a breaker's contact recorded is reported, and no other.
3. The fault is at the same moment in every aligned recording, and none is stretched.
4. A recording keeps its own clock, is marked unaligned and never sets the others' clock if it has no
   clear disturbance, has two beginnings, or shows only a fault's end or one of two buses being cut.
   That's so with one set of voltages or more. This and every other rule that leaves a recording
   unaligned or without an order give way only to `--fault` and `--clock`.
5. My word stands, even against what the samples show, and the report shows all that I placed by hand.
6. If a phase's voltage falls by 15% or more, for a cycle or longer, after three steady cycles, the
   recording is never aligned on a later stage. It's aligned on the first if that can be placed. That's
   so from four samples a cycle, and within 1 Hz of the line frequency.
7. A plain fault that starts at once isn't taken for two, at any angle, DC offset or sample rate. At
   four or more samples a cycle, its beginning is never called a breaker opening.
8. Adding a trip coil's or a battery's channel to a recording of an AC supply never changes the report.
9. Every reading is in the combined record, at the time that it was taken and in real volts and
   amperes. An on/off channel only ever shows the state that its relay last sampled. Nothing is made up
   for a time that a relay didn't record, which includes a pause, as README.md defines one.
10. Readings with decimals get the same report and record as the same counts written whole, with a
    multiplier that much smaller.
11. My recordings are never overwritten, and a damaged one is refused and not guessed at. So is a
    sample file with both rates and a pause, but never for timestamps that agree with its rates, to
    their own unit.
12. `--first` adds its line, with the name and the time exactly as in the table, and changes nothing
    else in the report, the combined record or the exit status. It names no breaker if any, even the top
    row's, was already open when its recording began, unless that recording is aligned and its first
    sample is at or before the start of its margin.

## Other rules
- The recordings are trusted to be of one fault, since a relay's clock can be years out.
- A change is clear if it differs from the cycle before by a tenth of the steady peak and ten times
  the noise, for a third of a cycle. It needs about two steady cycles before it, and one after.
- If something began in a recording's first two cycles, and a later stage would have been aligned, the
  reason given is that its samples don't show when the disturbance began. So it is if a voltage had
  already fallen by about a tenth, or a current had doubled, for two thirds of a cycle.
- A supply that's measured to be from 0.15% to 5% off the line frequency is also searched by its own
  cycle. That finding is the one used, unless the line frequency's gave the same beginning.
- Only channels in volts or amperes are searched. Other units are scaled and copied. That includes
  "MV", which could mean mega or milli.
- A channel in volts or amperes is DC if its readings stay on one side of zero, but for noise. If the
  recording also has an AC one, its DC channels play no part in finding or judging the disturbance, but
  stay in the combined record. A recording with only DC channels, such as RMS values, is searched by them.
- Readings on one side of zero are noise if they stay within seven counts. They're also noise if they
  don't repeat from cycle to cycle, and stay within about nine standard deviations of the channel's
  noise and ten times the peak of its first two cycles. So an idle channel is DC.
- If a channel holds over half its peak for a whole cycle, then up to a twentieth of that peak on the
  other side of zero is noise too, and so is one stray reading there.
- A recording is also unaligned if its start can't be placed within two cycles, or if it has no line
  frequency.
- A recording whose first change is a current stopping, or a set of voltages recovering or being cut, is
  unaligned as looking like a breaker opening. That holds across a change of rate.
- Voltages recover if they rise by 5% together while none falls, or if the phases come back into
  balance. Phases that lose their balance show a fault. A neutral's voltage, which is one under 15% of
  three balanced phases, shows neither by itself. Nor does a channel of seven counts or fewer.
- Four voltages or more are sorted into sets of three phases, or else two, by which of them balance
  before the change or after it. Their names and order play no part. Each set is judged by itself. Any
  that are left over are judged together, unless they're cut.
- One set's recovery makes an opening, unless another that was over ten times its size sags, as when a
  dead cable is closed onto a fault. Failing that, a rising current or any set's sag is a beginning, even
  if another set is cut.
- A relay with fewer than two phase voltages takes a falling voltage for a beginning, and a rising one
  for an end. Failing those, a rising current is a beginning.
- Voltages that fall under a tenth, while no current rises, are a close fault only if at least a
  hundredth is left, holds steady, and comes back within the recording. Otherwise the supply was cut.
- A breaker's closing is a disturbance, whatever its contact shows.
- In the cycle after the rate changes, a change doesn't count if it's only in the harmonics, in a
  neutral's voltage that stays small, or under a twentieth of the largest voltage in its set of three
  phases, or else in the relay.
- A slow relay's harmonics can't be told from a fault as it speeds up. So where the rate rises from under
  12 samples a cycle, and the margin starts at or before the last slow sample and ends after it, the
  recording is unaligned, with or without harmonics. The reason given is that its samples don't show when
  the disturbance began.
- A rise in the rate is read from the samples' times, so it counts in a file that has only timestamps.
  It has to hold for two gaps on each side, and shorten them by over a microsecond, or by a tenth if
  they're uneven. The last slow sample is the one that ends the last slow gap, at its time without skew.
- A recording has two beginnings if a much larger current or a sag comes half a cycle or more after its
  first disturbance. That current is over three times as large as any from a cycle before the disturbance
  to half a cycle after it. The sag counts only if every voltage had stayed steady until then, and if no
  breaker cut the supply.
- Two beginnings is given only if no other reason applies, but for a margin that spans a rise in the
  rate, which comes last. A larger current comes before a sag.
- A later sag is the first clear change in any voltage, if one of those that changed is 5% lower over
  the next cycle. A voltage that dips under a tenth at the first disturbance is still steady, but the
  sag has to be three times that dip.
- After the first disturbance, a breaker cut the supply if the voltages that changed fall under a
  tenth, or keep falling by 5% a cycle or more and never recover, and the current falls to a third, or
  is under a tenth of the first disturbance's. A voltage that collapses while current flows is a sag.
  One that falls in a recording's last half cycle is taken as cut.
- Two openings in one recording have a known order if they're in different samples.
- Every opening is listed, including a reclose's or a bouncing contact's. A breaker whose 52A and 52B
  are both recorded is listed once for each.
- A breaker whose 52A and 52B change in the same sample gives "not known" for `--first`, as they may be
  two breakers'.
- A trip signal isn't an opening, and a bare name such as "CB1" isn't guessed at. Nor is one that's
  negated or contradicts itself, such as "/CB CLOSED" or "52A OPEN".
- A recording is named after its file, or by its path if two share a name. A relay's second channel
  of one name gets " #2".
- A NAME or OTHER matches in case too, and may hold `=` or `,`. One that fits two recordings is refused
  with 1, as is a NAME=OTHER that can be read as two different pairs. An empty one is malformed.
- MS and TIME have digits on both sides of any point, and no sign. TIME has every leading zero, no time
  zone and no 60th second.
- A recording is refused as the NAME of two options even if they say the same.
- Two margins that only touch share a moment. A TIME's 60 s are measured from the samples without skew.
- The table that tied, unaligned recordings share stands where OTHER's would. Its heading names them
  all, even those with no opening.
- Times are kept to the microsecond, so a rate above 1 MHz is refused. Time zones are ignored, and a
  two-digit year is from 1970 to 2069.
- After a change of rate, the first gap is the new rate's, unless the timestamps show the old one's.
- Timestamps are wrong throughout if no gap, apart from those at a change of rate, is within 2% of its
  rate's. Only a file's first pause is named.
- Each different skew in a recording adds a row for every sample, in which the other channels are
  interpolated or held. A row after the relay's last sample has none of its on/off states.
- A missed reading (blank, 99999 or 999999, by the revision) leaves its channel empty between the
  readings on either side.
- A byte-order mark at the start of either file is skipped.
- A 1991 description has no transformer ratios, so its values are taken as primary.
- A sample file is refused if it has too few or too many samples, or they're out of sequence. Binary
  COMTRADE is refused. One refused input stops the run.
- The output replaces an existing file.
- If nothing is aligned, the record's seconds count from its first row.
- A count is one unit of the last decimal place that any of a channel's readings needs, up to 15
  places. Zeros at the end aren't needed, so a channel of `1.880` and `1.890` alone counts in hundredths.
- Values are rounded to seven digits of the channel's peak, or a tenth of a count if that's finer.
