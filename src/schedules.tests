// Logs that are written out by hand, for tests that need several logs or exact times.
import ./callsigns { Callsign }
import ./channel { call }
import ./logs { FrameId, Reception, StationLog, Transmission }
import ./reports
import ./timing { ClockError, Span }
import ./worlds { Member, state_of, survey_of }

pub fn seconds(start: Int, end: Int) -> Span { Span { start: start * 1000, end: end * 1000 } }

pub data Burst { sender: Callsign, span: Span, frame: FrameId }

// Frames of a second each, ten seconds apart. Each has its own checksum.
pub fn bursts(sender: Str, count: Size, from: Int) -> List<Burst> {
  List.filled_by(count, i => {
    start = from + 10 * i
    frame = u32(sender.bytes.sum(c => Int(c)) * 10_000 + start)
    Burst { sender: call(sender), span: seconds(start, start + 1), frame }
  })
}

// Each is logged `late_by` milliseconds after its end.
pub fn hearing(heard: [Burst], late_by: Int = 0) -> List<Reception> {
  heard.map(it => Reception { sender: it.sender, frame: it.frame, at: it.span.end + late_by })
}

// It states a clock error of 20 ms.
pub fn log(
  sent: [Burst] = [],
  heard: [Reception] = [],
  span: Span = seconds(0, 5000),
) -> StationLog {
  StationLog(span, 20, sent.map(it => Transmission { span: it.span, frame: it.frame }), heard)
}

pub fn steady(
  sent: [Burst] = [],
  heard: [Reception] = [],
  span: Span = seconds(0, 5000),
  clock_error: ClockError = 5000,
  wander: ClockError? = 30,
) -> StationLog {
  StationLog(span, clock_error, log(sent, span: span).sent, heard, wander)
}

pub fn member(name: Str, logs: [StationLog]) -> Member { Member { callsign: call(name), logs } }

pub fn report(kind: reports.Kind, members: [Member], period: Span = timing.all_time) -> List<Text> {
  reports.lines(kind, survey_of(members, period))
}

pub fn clock_lines(members: [Member], period: Span = timing.all_time) -> List<Text> {
  reports.clocks(state_of(members), period)
}

// The lines of LINKS for what W1RLY hears.
pub fn links_to_relay(members: [Member], period: Span = timing.all_time) -> List<Text> {
  report(:links, members, period).filter(line => line.contains(">W1RLY "))
}
