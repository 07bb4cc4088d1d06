// Finds the frames that members heard from a station while no log of its own says what it was
// doing. Such a station is an outsider at that time, even if it's a member whose log hasn't come
// yet.
import ./callsigns { Callsign }
import ./logbooks { covers }
import ./stations { Frame, Station }
import ./timing { ClockError, Time }
import ./used_logs { UsedLog }
import ./windows { around, InnerWindows, narrowest, Window, Windows }

// Whether something that was logged at `at` surely ended during the frame.
pub spec fn ends_during(at: Int, error: Int, frame: Frame) -> Bool {
  at - frame.span.start > error + frame.clock_error
    and frame.span.end - at > error + frame.clock_error
}

pub spec fn is_logging(stations: [Station], station: Callsign, at: Int, their_error: Int) -> Bool {
  any it in stations {
    it.callsign == station
      and any log in it.logbook.logs { covers(log, timing.all_time, at, at, their_error) }
  }
}

// A reception of an outsider, with the clock error of the log that it's in.
pub data Sighting { sender: Callsign, at: Time, clock_error: ClockError }

spec fn Sighting.is_in_log(self, log: UsedLog) -> Bool {
  log.clock_error == @clock_error and any it in log.heard { it.sender == @sender and it.at == @at }
}

spec fn Sighting.is_in_any(self, logs: [UsedLog]) -> Bool {
  any log in logs { @is_in_log(log) }
}

pub spec fn Sighting.is_in(self, stations: [Station]) -> Bool {
  not is_logging(stations, @sender, @at, @clock_error)
    and any member in stations { @is_in_any(member.logbook.logs) }
}

// Whether any member heard that outsider end a frame during this one.
pub spec fn is_heard_during(stations: [Station], outsider: Callsign, frame: Frame) -> Bool {
  any it: Sighting {
    it.is_in(stations) and it.sender == outsider and ends_during(it.at, it.clock_error, frame)
  }
}

pub type Sightings { by_time: List<Sighting> }
  claim every j in 0..@by_time.size {
    every i in 0..j { @by_time[i].at <= @by_time[j].at }
  }

pub spec fn Sightings.are_from(self, stations: [Station]) -> Bool {
  every it: Sighting { @by_time.has(it) == it.is_in(stations) }
}

pub fn Sightings.new(stations: [Station]) -> Sightings {
  claim result.are_from(stations)

  logging = logging_times(stations)
  var by_time = List<Sighting>()
  for done, member in stations {
    for logs_done, log in member.logbook.logs {
      invariant every it: Sighting {
        by_time.has(it)
          == (it.is_outside(logging)
            and (it.is_in_any(member.logbook.logs[..logs_done])
              or any earlier in stations[..done] { it.is_in_any(earlier.logbook.logs) }))
      }

      by_time += sightings_in(log, logging)
    }
  }

  by_time.sort_by_int(it => it.at)
  Sightings { by_time }
}

fn sightings_in(log: UsedLog, logging: Windows<Callsign>) -> List<Sighting> {
  claim every it: Sighting {
    result.has(it) == (it.is_outside(logging) and it.is_in_log(log))
  }

  log.heard.filter_map(it => {
    sighting = Sighting { sender: it.sender, at: it.at, clock_error: log.clock_error }
    if sighting.is_outside(logging) { sighting } else { none }
  })
}

// Whether none of its sender's logs surely covers all the times at which it may have happened.
fn Sighting.is_outside(self, logging: Windows<Callsign>) -> Bool {
  not logging.enclose(around(@sender, @at, @clock_error))
}

// When each station was surely keeping a log.
fn logging_times(stations: [Station]) -> Windows<Callsign> {
  claim every it: Sighting {
    it.is_outside(result) == not is_logging(stations, it.sender, it.at, it.clock_error)
  }

  Windows(stations.flat_map(station => station.logbook.logs.map(log => Window {
    key: station.callsign,
    start: log.covered_start() + log.clock_error,
    end: log.covered_end() - log.clock_error,
  })))
}

// Those that are inside any of the frames. Setting can put many frames at one time, so this takes
// care to visit each sighting only once.
pub fn Sightings.inside(self, frames: [Frame]) -> List<Sighting> {
  claim every it in result { @by_time.has(it) }
  claim every it in @by_time {
    every frame in frames { result.has(it) or not frame.span.has(it.at) }
  }

  var spans = frames.map(it => it.span), found = List<Sighting>(), next = 0
  spans.sort_by_int(it => it.start)
  for done, span in spans {
    invariant every i in 0..next {
      found.has(@by_time[i]) or every later in spans[done..] { @by_time[i].at < later.start }
    }

    invariant every i in 0..@by_time.size {
      every earlier in spans[..done] { found.has(@by_time[i]) or not earlier.has(@by_time[i].at) }
    }

    first = max(next, @by_time.partition_point(it => it.at < span.start))
    next = max(first, @by_time.partition_point(it => it.at < span.end))
    found.extend(@by_time[first..next])
  }

  found
}

// When the outsiders that one receiver has heard ended their frames.
pub type Intrusions { ends: InnerWindows }

pub fn Intrusions.new(sightings: [Sighting], sender: Callsign, receiver: Station) -> Intrusions {
  claim every frame: Frame {
    result.meet(frame) == any it in sightings {
      it.sender != sender
        and receiver.senders_heard.has(it.sender)
        and ends_during(it.at, it.clock_error, frame)
    }
  }

  ends = sightings.filter_map(it => {
    if it.sender == sender or not receiver.senders_heard.has(it.sender) { return none }
    around((), it.at, it.clock_error)
  })

  Intrusions { ends: InnerWindows(ends) }
}

// Whether one surely ended during the frame.
pub fn Intrusions.meet(self, frame: Frame) -> Bool {
  @ends.has_one_inside(narrowest(frame.span, frame.clock_error))
}
