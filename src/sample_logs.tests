// Frames and logs for the tests, whether they're written out by hand or come from a channel or a
// random world.
import ./callsigns { Callsign }
import ./logs { FrameId, Reception, StationLog, Transmission }
import ./timing { ClockError, Offset, Span, Time }
import ./used_logs { Setting, UsedLog }

pub fn call(word: Str) -> Callsign { callsigns.parse(word) else panic("it's a callsign") }

pub const ann = call("K1ANN")
pub const bob = call("K1BOB")

pub fn ms(start: Time, end: Time) -> Span { Span { start, end } }

pub fn seconds(start: Int, end: Int) -> Span { ms(start * 1000, end * 1000) }

// A frame on the air.
pub data Burst { sender: Callsign, span: Span, frame: FrameId }

pub fn Burst.moved(self, later_by: Int) -> Burst {
  Burst { ..self, span: ms(@span.start + later_by, @span.end + later_by) }
}

// Frames of a second each, ten seconds apart. Each has its own checksum.
pub fn bursts(sender: Str, count: Size, from: Int) -> List<Burst> {
  List.filled_by(count, i => {
    start = from + 10 * i
    frame = u32(sender.bytes.sum(c => Int(c)) * 10_000 + start)
    Burst { sender: call(sender), span: seconds(start, start + 1), frame }
  })
}

pub const sample_frame: FrameId = 7

// Frames of a millisecond each, which end at these times. They all have the same checksum.
pub fn ticks(sender: Str, ends: [Time]) -> List<Burst> {
  ends.map(end => Burst { sender: call(sender), span: ms(end - 1, end), frame: sample_frame })
}

// Each is logged `late_by` milliseconds after its end.
pub fn hearing(heard: [Burst], late_by: Int = 0) -> List<Reception> {
  heard.map(it => Reception { sender: it.sender, frame: it.frame, at: it.span.end + late_by })
}

pub fn log(
  sent: [Burst] = [],
  heard: [Reception] = [],
  span: Span = seconds(0, 5000),
  clock_error: ClockError = 20,
  wander: ClockError? = none,
) -> StationLog {
  transmissions = sent.map(it => Transmission { span: it.span, frame: it.frame })
  StationLog(span, clock_error, transmissions, heard, wander)
}

// A log with a loose but steady clock.
pub fn steady(
  sent: [Burst] = [],
  heard: [Reception] = [],
  span: Span = seconds(0, 5000),
) -> StationLog {
  log(sent, heard, span, clock_error: 5000, wander: 30)
}

// A log as the reports take it, with exact times in milliseconds. What it hears is from Ann, and
// every frame has the same checksum.
pub fn used_log(
  start: Time,
  end: Time,
  sent: [(Time, Time)] = [],
  heard: [Time] = [],
  error: ClockError = 20,
  fast: Offset = 0,
) -> UsedLog {
  own = sent.map(it => Burst { sender: bob, span: ms(it.0, it.1), frame: sample_frame })
  saved = log(own, hearing(ticks("K1ANN", heard)), ms(start, end), error)
  UsedLog(saved, Setting { fast, clock_error: error })
}
