// One station's record of a span of time.
import ./timing { ClockError, Span }

// The station's receiver was on for all of `span`.
pub data StationLog { span: Span, clock_error: ClockError }
