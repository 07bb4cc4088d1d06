// Random channels, where the test knows what really happened and the survey sees only the logs.
import random
import ./channel { call }
import ./logs { Reception, StationLog, Transmission }
import ./timing { ClockError, Span }

const names = ["A", "B", "C", "D"]

// These are true times. Each shift is one log, whose clock is `offset` ahead.
data Shift { station: Size, span: Span, clock_error: ClockError, offset: Int }
data Burst { station: Size, span: Span, frame: u32 }
data World { shifts: List<Shift>, bursts: List<Burst>, paths: Set<(Size, Size)> }

fn random_world(seed: u64) -> World {
  var rng = random.new(seed), world = World { shifts: [], bursts: [], paths: Set() }
  for station in 0..names.size {
    for other in 0..names.size {
      if other != station and rng.below(3) > 0 { world.paths.add((station, other)) }
    }

    // The clock's offset stays within each log's error, which is often just enough.
    offset = rng.below(7) - 3
    var now = 10
    for _ in 0..4 {
      span = Span { start: now, end: now + 20 + rng.below(300) }
      world.shifts.push(Shift {
        station,
        span,
        clock_error: offset.abs() + rng.below(2) * rng.below(9),
        offset,
      })

      loop {
        start = now + rng.below(3) * rng.below(60)
        now = start + 1 + rng.below(25)
        if now > span.end { break }
        world.bursts.push(Burst {
          station,
          span: Span { start, end: now },
          frame: u32(rng.below(3)),
        })
      }

      now = span.end + rng.below(2) * rng.below(40)
    }
  }

  world
}

fn clash(a: Span, b: Span) -> Bool { max(a.start, b.start) < min(a.end, b.end) }

// Nothing is lost here, except to a receiver that's off, transmitting, or hearing two at once.
fn World.delivers(self, burst: Burst, shift: Shift) -> Bool {
  is_jammed = @bursts.any(other => {
    is_near = other.station == shift.station or @paths.has((other.station, shift.station))
    other.station != burst.station and is_near and clash(other.span, burst.span)
  })

  is_on = shift.span.start <= burst.span.start and burst.span.end < shift.span.end
  @paths.has((burst.station, shift.station)) and is_on and not is_jammed
}

fn World.log_of(self, shift: Shift) -> StationLog {
  var sent = List<Transmission>(), heard = List<Reception>()
  for burst in @bursts {
    if burst.station == shift.station and clash(burst.span, shift.span) {
      sent.push(Transmission { span: moved(burst.span, shift.offset), frame: burst.frame })
    } else if @delivers(burst, shift) {
      sender = call(names[burst.station])
      heard.push(Reception { sender, frame: burst.frame, at: burst.span.end + shift.offset })
    }
  }

  StationLog(moved(shift.span, shift.offset), shift.clock_error, sent, heard)
}

fn moved(span: Span, offset: Int) -> Span {
  Span { start: span.start + offset, end: span.end + offset }
}

fn World.stations(self) -> List<Station> {
  List.filled_by(names.size, i => {
    Station(call(names[i]), @shifts.filter(it => it.station == i).map(it => @log_of(it)))
  })
}

test "the map agrees with what really happened" (seed: u64) {
  world = random_world(seed)
  survey = Survey(world.stations())
  for sender in 0..names.size {
    for receiver in 0..names.size {
      link = survey.link(call(names[sender]), call(names[receiver])) else continue
      expect link.strays == 0
      if not world.paths.has((sender, receiver)) {
        expect not link.grade().is_heard
        continue
      }

      // A station that was never heard can spoil a frame that seems to be in the clear.
      knows_all_rivals = world.paths.all(((from, to)) => {
        to != receiver or survey.grade(call(names[from]), call(names[to])).is_heard
      })

      if knows_all_rivals { expect link.clear.missed == 0 }

      own = world.bursts.filter(it => it.station == sender)
      for other in 0..names.size {
        clashes =
          own.count(it => world.bursts.any(b => b.station == other and clash(b.span, it.span)))
        expect link.together_with(call(names[other])).chances <= clashes
      }
    }
  }
}

// ## A plain model
// It follows README.md's words, and scans every entry of every log.

fn sends_with(station: Station, span: Span, error: Int, sign: Int) -> Bool {
  station.logs.any(log => log.sent.any(it => {
    slack = sign * (error + log.clock_error)
    it.span.start < span.end + slack and span.start - slack < it.span.end
  }))
}

// For each frame that had a chance: whether it was missed, and who surely or maybe overlapped it.
data Chance { was_missed: Bool, surely: List<Callsign>, maybe: List<Callsign> }

fn chances(sender: Station, receiver: Station, all: [Station]) -> List<Chance> {
  rivals = all.filter(it => {
    is_heard = receiver.logs.any(log => log.heard.any(heard => heard.sender == it.callsign))
    is_heard and it.callsign != sender.callsign
  })

  all_sent = sender.logs.flat_map(log => log.sent.map(it => (it.span, it.frame, log.clock_error)))
  var found = List<Chance>()
  for (span, frame, error) in all_sent {
    for log in receiver.logs {
      slack = error + log.clock_error
      if span.start - slack < log.span.start or span.end + slack >= log.span.end { continue }
      if sends_with(receiver, span, error, 1) { continue }
      if all_sent.count(it => it.1 == frame and (it.0.end - span.end).abs() <= 2 * slack) > 1 {
        continue
      }

      found.push(Chance {
        was_missed: not log.heard.any(it => {
          it.sender == sender.callsign and it.frame == frame and (it.at - span.end).abs() <= slack
        }),
        surely: rivals.filter(it => sends_with(it, span, error, -1)).map(it => it.callsign),
        maybe: rivals.filter(it => sends_with(it, span, error, 1)).map(it => it.callsign),
      })
    }
  }

  found
}

fn tally(found: [Chance]) -> links.Tally {
  links.Tally { chances: found.size, missed: found.count(it => it.was_missed) }
}

test "every count agrees with the plain model" (seed: u64) {
  all = random_world(seed).stations()
  survey = Survey(all)
  for sender in all {
    for receiver in all.filter(it => it.callsign != sender.callsign) {
      link = survey.link(sender.callsign, receiver.callsign) else panic("both are members")
      found = chances(sender, receiver, all)
      expect link.receptions
        == receiver.logs.sum(log => log.heard.count(it => it.sender == sender.callsign))
      expect link.clear == tally(found.filter(it => it.maybe.is_empty()))
      expect link.overlapped == tally(found.filter(it => not it.surely.is_empty()))
      for other in all {
        expect link.together_with(other.callsign)
          == tally(found.filter(it => it.surely.has(other.callsign)))
      }
    }
  }
}
