// Times, in milliseconds. The stations' clocks never quite agree, so each log says how far off its
// times may be.
import time

const end_of_year_9999 = 253_402_300_800_000

pub const max_clock_error = 60_000
pub const max_airtime = 600_000

// Counted from the start of 1970, in UTC. Nobody can send an earlier time, but setting can make
// one.
pub type Time = Int where -max_clock_error <= it <= end_of_year_9999
pub type ClockError = Int where 0 <= it <= max_clock_error
pub type Offset = Int where -max_clock_error <= it <= max_clock_error

// A span includes its start, and not its end.
pub data Span { start: Time, end: Time } where start < end

pub const all_time = Span { start: -max_clock_error, end: end_of_year_9999 }

pub fn span(start: Int, end: Int) -> Span? {
  if 0 <= start < end <= end_of_year_9999 { Span { start, end } } else { none }
}

pub fn Span.has(self, time: Int) -> Bool { @start <= time < @end }

pub fn Span.encloses(self, other: Span) -> Bool { @start <= other.start and other.end <= @end }

pub fn Span.overlaps(self, other: Span) -> Bool { @start < other.end and other.start < @end }

pub fn Span.joined_with(self, other: Span) -> Span {
  Span { start: min(@start, other.start), end: max(@end, other.end) }
}

pub fn Span.widened(self, margin: Size) -> Span {
  Span { start: max(@start - margin, all_time.start), end: min(@end + margin, end_of_year_9999) }
}

// Reads an RFC 3339 time, and drops anything finer than a millisecond.
pub fn parse(word: Str) -> Time? {
  ms = (try time.parse(word)).ms()
  if ms < 0 { none } else { Time.of(ms) }
}

pub fn format(moment: Time) -> Text { time.format(Moment.from_ms(moment)) }
