// Puts several recordings on one clock: that of the first one that's aligned.
import ./clock { Instant, Leeway, Tie }
import ./finding { Finding, Onset }
import ./recording { Recording }

// What the user said of a recording, which overrules what was found in it.
pub type Placement = as_found | by_fault(at: Instant, within: Leeway) | by_clock(Tie) | unaligned

pub data Source {
  name: Text,
  recording: Recording,
  finding: Finding,
  placement: Placement = :as_found,
}

// `onset` is what it's aligned on, if anything. Adding `shift` to a time on the relay's own clock
// gives a time on the timeline.
pub data Track {
  name: Text,
  recording: Recording,
  finding: Finding,
  placement: Placement,
  onset: Onset?,
  shift: Int,
}

// `fault` is when the fault began, if any recording is aligned.
pub type Timeline { pub readonly tracks: List<Track>, pub readonly fault: Int? }
  // The fault is at the same moment in every aligned recording.
  claim every track in @tracks {
    if track.onset is some(onset) { @fault is some(at) and at == onset.likeliest + track.shift }
  }
  // An unaligned recording keeps its own clock.
  claim every track in @tracks {
    if track.onset is none { track.shift == 0 }
  }
  claim every track in @tracks { is_placed(track, @tracks) }

// What was found gives way to what the user said, and to nothing else.
spec fn is_placed(track: Track, tracks: [Track]) -> Bool {
  match track.placement {
    :as_found => if track.finding is :found(onset) {
      track.onset == onset
    } else {
      track.onset is none
    }
    :by_fault(at, within) => track.onset is some(onset)
      and onset.earliest == at - within
      and onset.likeliest == at
      and onset.latest == at + within
    :by_clock(tie) => tracks.get(tie.other) is some(other)
      and other.placement is not :by_clock(_)
      and is_widened(track.onset, other.onset, tie.within)
    :unaligned => track.onset is none
  }
}

spec fn is_widened(wide: Onset?, narrow: Onset?, by: Int) -> Bool {
  inner = narrow else return wide is none
  wide is some(outer)
    and outer.earliest == inner.earliest - by
    and outer.likeliest == inner.likeliest
    and outer.latest == inner.latest + by
}

// Each tie leads to a recording that isn't tied.
pub spec fn has_direct_ties(sources: [Source]) -> Bool {
  every source in sources {
    if source.placement is :by_clock(tie) {
      sources.get(tie.other) is some(other) and other.placement is not :by_clock(_)
    }
  }
}

pub fn align(take sources: List<Source>) -> Timeline {
  proved require has_direct_ties(sources)

  // Every recording is there, with nothing in it changed.
  claim result.tracks.size == (old sources).size
  claim every i, track in result.tracks {
    track.name == (old sources)[i].name
      and identical(track.recording, (old sources)[i].recording)
      and track.finding == (old sources)[i].finding
      and track.placement == (old sources)[i].placement
  }

  // The first recording that's aligned isn't moved.
  claim every i, track in result.tracks {
    if (every j in 0..i { result.tracks[j].onset is none }) { track.shift == 0 }
  }

  onsets = sources.map(source => onset_of(source, sources))
  var tracks = List<Track>(), fault: Int? = none
  for i, source in take sources {
    Source { name, recording, finding, placement } = take source
    var shift = 0
    if onsets[i] is some(onset) {
      at = fault else onset.likeliest
      shift = at - onset.likeliest
      fault = at
    }

    tracks.push(Track { name, recording, finding, placement, onset: onsets[i], shift })
  }

  Timeline { tracks, fault }
}

fn onset_of(source: Source, sources: [Source]) -> Onset? {
  :by_clock(tie) = source.placement else return own_onset(source)
  own_onset(sources[tie.other]).map(onset => onset.widened(tie.within))
}

fn own_onset(source: Source) -> Onset? {
  match source.placement {
    :as_found => if source.finding is :found(onset) { onset } else { none }
    :by_fault(at, within) => Onset { earliest: at, likeliest: at, latest: at }.widened(within)
    :by_clock(_) | :unaligned => none
  }
}

// Whether the fault can have begun at these times, each by one relay's own clock, if all that the
// user said is true. A margin that was found is trusted only where the user said nothing.
pub spec fn Timeline.allows(self, faults: [Int]) -> Bool {
  faults.size == @tracks.size and every i, track in @tracks {
    match track.placement {
      :as_found => if track.finding is :found(onset) {
        onset.earliest <= faults[i] <= onset.latest
      } else {
        true
      }
      :by_fault(at, within) => at - within <= faults[i] <= at + within
      :by_clock(tie) =>
        faults.get(tie.other) is some(at) and at - tie.within <= faults[i] <= at + tie.within
      :unaligned => true
    }
  }
}

pub fn Track.tie(self) -> Tie? {
  if @placement is :by_clock(tie) { tie } else { none }
}

pub fn Track.is_aligned(self) -> Bool { @onset is not none }

// Whether its first sample is known to be no later than the fault.
pub fn Track.began_before_fault(self) -> Bool {
  @onset is some(onset) and @recording.start() <= onset.earliest
}

// The recording's name, marked if it's on its own clock.
pub fn Track.label(self) -> Text {
  if @is_aligned() { @name } else { "{@name} (unaligned)" }
}

// Whether the relay took a sample at this time on the timeline, or read a skewed channel.
pub spec fn Track.was_read_at(self, at: Int) -> Bool {
  any time in @recording.times {
    at == time + @shift or any analog in @recording.analogs { at == time + analog.skew + @shift }
  }
}

fn Track.reading_times(self) -> List<Int> {
  claim every at: Int { result.has(at) == @was_read_at(at) }

  @recording.skews().flat_map(skew => @recording.times.map(time => time + skew + @shift))
}

// Returns every time at which some relay read a channel, once each and in order.
pub fn Timeline.sample_times(self) -> List<Int> {
  claim every at: Int {
    result.has(at) == any track in @tracks { track.was_read_at(at) }
  }

  claim every i in 1..result.size { result[i - 1] < result[i] }

  var times = @tracks.flat_map(track => track.reading_times())
  times.sort()
  times.dedup()
  times
}
