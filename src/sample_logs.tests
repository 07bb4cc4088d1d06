// How the tests build a log. One that's written out by hand, a channel's and a random world's all
// come from `log`.
import ./callsigns { Callsign }
import ./logs { FrameId, Reception, StationLog, Transmission }
import ./timing { ClockError, Span }

pub fn call(word: Str) -> Callsign { callsigns.parse(word) else panic("it's a callsign") }

pub fn seconds(start: Int, end: Int) -> Span { Span { start: start * 1000, end: end * 1000 } }

// A frame on the air.
pub data Burst { sender: Callsign, span: Span, frame: FrameId }

pub fn Burst.moved(self, later_by: Int) -> Burst {
  Burst { ..self, span: Span { start: @span.start + later_by, end: @span.end + later_by } }
}

// Frames of a second each, ten seconds apart. Each has its own checksum.
pub fn bursts(sender: Str, count: Size, from: Int) -> List<Burst> {
  List.filled_by(count, i => {
    start = from + 10 * i
    frame = u32(sender.bytes.sum(c => Int(c)) * 10_000 + start)
    Burst { sender: call(sender), span: seconds(start, start + 1), frame }
  })
}

// Each is logged `late_by` milliseconds after its end.
pub fn hearing(heard: [Burst], late_by: Int = 0) -> List<Reception> {
  heard.map(it => Reception { sender: it.sender, frame: it.frame, at: it.span.end + late_by })
}

pub fn log(
  sent: [Burst] = [],
  heard: [Reception] = [],
  span: Span = seconds(0, 5000),
  clock_error: ClockError = 20,
  wander: ClockError? = none,
) -> StationLog {
  transmissions = sent.map(it => Transmission { span: it.span, frame: it.frame })
  StationLog(span, clock_error, transmissions, heard, wander)
}

// A log with a loose but steady clock.
pub fn steady(
  sent: [Burst] = [],
  heard: [Reception] = [],
  span: Span = seconds(0, 5000),
) -> StationLog {
  log(sent, heard, span, clock_error: 5000, wander: 30)
}
