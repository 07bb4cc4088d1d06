// A make-believe channel, for tests. It writes the logs that its stations would keep.
import ./callsigns { Callsign }
import ./logs { Reception, StationLog, Transmission }
import ./timing { Span }

pub fn call(word: Str) -> Callsign { callsigns.parse(word) else panic("it's a callsign") }

data Burst { sender: Text, start: Int, heard_by: List<Text> }

// Each frame takes a second, and each log claims a clock error of 20 ms.
pub type Channel {
  pub readonly members: List<Text>,
  bursts: List<Burst> = [],
  now: Int = 10_000,
  pub fast_clocks: Map<Text, Int> = Map(),
}

pub fn Channel.new(members: Str) -> Channel {
  Channel { members: members.words().map(it => "{it}") }
}

// Sends frames one after another, as in `send(10, "A>B,C")`, which B and C hear. Several frames at
// once are written "A>B C>", and then each starts `stagger` ms after the one before.
pub fn Channel.send(edit self, times: Int, frames: Str, stagger: Int = 300) {
  for _ in 0..times {
    for i, frame in frames.words().list() {
      (sender, receivers) = frame.cut('>')
      heard_by = (receivers else "").split(',').map(it => "{it}")
      @bursts.push(Burst { sender, start: @now + i * stagger, heard_by })
    }

    @now += 10_000
  }
}

pub fn Channel.log_of(self, member: Str) -> StationLog {
  var sent = List<Transmission>(), heard = List<Reception>()
  for i, burst in @bursts {
    start = burst.start + (@fast_clocks.get(member) else 0)
    (frame, span) = (u32(i), Span { start, end: start + 1000 })
    if burst.sender == member { sent.push(Transmission { span, frame }) }
    if burst.heard_by.has(member) {
      heard.push(Reception { sender: call(burst.sender), frame, at: span.end })
    }
  }

  StationLog(Span { start: 0, end: @now }, 20, sent, heard) catch e { panic("{e.advice}") }
}
