// Puts several recordings on one clock: that of the first one with a clear disturbance.
import ./disturbance { Finding }
import ./recording { Recording }

pub data Source { name: Text, recording: Recording, finding: Finding }

// Adding `shift` to a time on the relay's own clock gives a time on the timeline.
pub data Track { name: Text, recording: Recording, finding: Finding, shift: Int }

// `fault` is when the fault began, if any recording shows that.
pub type Timeline { pub readonly tracks: List<Track>, pub readonly fault: Int? }
  // The fault is at the same moment in every aligned recording.
  claim every track in @tracks {
    if track.finding is :found(onset) { @fault is some(at) and at == onset.likeliest + track.shift }
  }
  // A recording with no clear disturbance keeps its own clock.
  claim every track in @tracks {
    if track.finding is :unclear(_) { track.shift == 0 }
  }

pub fn align(take sources: List<Source>) -> Timeline {
  // Every recording is there, with nothing in it changed.
  claim result.tracks.size == (old sources).size
  claim every i, track in result.tracks {
    track.name == (old sources)[i].name
      and identical(track.recording, (old sources)[i].recording)
      and track.finding == (old sources)[i].finding
  }

  // The first recording with a clear disturbance isn't moved.
  claim every i, track in result.tracks {
    if (every j in 0..i { result.tracks[j].finding is :unclear(_) }) { track.shift == 0 }
  }

  var tracks = List<Track>(), fault: Int? = none
  for source in take sources {
    Source { name, recording, finding } = take source
    var shift = 0
    if finding is :found(onset) {
      at = fault else onset.likeliest
      shift = at - onset.likeliest
      fault = at
    }

    tracks.push(Track { name, recording, finding, shift })
  }

  Timeline { tracks, fault }
}

pub fn Track.is_aligned(self) -> Bool { @finding is :found(_) }

// The recording's name, marked if it's on its own clock.
pub fn Track.label(self) -> Text {
  if @is_aligned() { @name } else { "{@name} (unaligned)" }
}

// Whether the relay took a sample at this time on the timeline, or read a skewed channel.
pub spec fn Track.was_read_at(self, at: Int) -> Bool {
  any time in @recording.times {
    at == time + @shift or any analog in @recording.analogs { at == time + analog.skew + @shift }
  }
}

fn Track.reading_times(self) -> List<Int> {
  claim every at: Int { result.has(at) == @was_read_at(at) }

  @recording.skews().flat_map(skew => @recording.times.map(time => time + skew + @shift))
}

// Returns every time at which some relay read a channel, once each and in order.
pub fn Timeline.sample_times(self) -> List<Int> {
  claim every at: Int {
    result.has(at) == any track in @tracks { track.was_read_at(at) }
  }

  claim every i in 1..result.size { result[i - 1] < result[i] }

  var times = @tracks.flat_map(track => track.reading_times())
  times.sort()
  times.dedup()
  times
}
