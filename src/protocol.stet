// Parses the lines that a client sends, and frames a report for it. README.md describes them.
import ./callsigns { Callsign }
import ./logs { FrameId, Reception, Transmission }
import ./reports
import ./timing { ClockError, Span, Time }

// The client gets this after "ERR syntax", and the connection is closed.
pub data SyntaxError { problem: Text }

pub type Command =
  | begin_log(span: Span, clock_error: ClockError, wander: ClockError?)
  | forget(Span)
  | stations
  | report(reports.Report, period: Span)

pub type Entry = sent(Transmission) | heard(Reception) | end

// Returns the token.
pub fn parse_login(line: Str) -> Text {
  ["LOGIN", token] = line.words().list() else fail syntax_error("begin with LOGIN token")
  token
}

pub fn parse_command(line: Str) -> Command {
  match line.words().list() {
    ["LOG", start, end, error] => :begin_log(parse_span(start, end), parse_clock_error(error), none)
    ["LOG", start, end, error, wander] => {
      (span, clock_error) = (parse_span(start, end), parse_clock_error(error))
      :begin_log(span, clock_error, parse_wander(wander, clock_error))
    }
    ["FORGET", start, end] => :forget(parse_span(start, end))
    ["STATIONS"] => :stations
    [command] => :report(parse_report(command), timing.all_time)
    [command, start, end] => :report(parse_report(command), parse_span(start, end))
    else => fail no_such_command()
  }
}

// Parses one of the lines that follow LOG.
pub fn parse_log_line(line: Str) -> Entry {
  match line.words().list() {
    ["TX", start, airtime, frame] =>
      :sent(Transmission { span: parse_airtime(start, airtime), frame: parse_frame(frame) })
    ["RX", at, sender, frame] => :heard(Reception {
      at: parse_time(at),
      sender: parse_callsign(sender),
      frame: parse_frame(frame),
    })
    ["END"] => :end
    else => fail syntax_error("expected TX start airtime frame, RX time sender frame, or END")
  }
}

pub fn listing(lines: [Text]) -> Text {
  var reply = "OK {lines.size}\n"
  for line in lines { reply.add("{line}\n") }
  reply
}

pub fn syntax_error(problem: Str) -> SyntaxError { SyntaxError { problem } }

fn no_such_command() -> SyntaxError {
  syntax_error("no such command, or the wrong number of words")
}

fn parse_report(word: Str) -> reports.Report {
  if word == "CLOCKS" { return :clocks }
  :survey(reports.Kind.all.first_where(kind => kind.command == word) else fail no_such_command())
}

fn parse_time(word: Str) -> Time {
  timing.parse(word) else fail syntax_error("a time looks like 2027-01-02T18:00:00.250Z")
}

fn parse_span(start: Str, end: Str) -> Span {
  timing.span(parse_time(start), parse_time(end))
    else fail syntax_error("the end has to be after the start")
}

fn parse_clock_error(word: Str) -> ClockError {
  if word.parse_digits(10) is some(ms) and ClockError.of(ms) is some(error) { return error }
  fail syntax_error("a clock error is from 0 to {timing.max_clock_error} ms")
}

fn parse_wander(word: Str, clock_error: ClockError) -> ClockError {
  if word.parse_digits(10) is some(ms) and 0 <= ms <= clock_error { return ms }
  fail syntax_error("a wander is from 0 ms to the clock error")
}

fn parse_airtime(start_word: Str, airtime_word: Str) -> Span {
  start = parse_time(start_word)
  if airtime_word.parse_digits(10) is some(airtime) and 1 <= airtime <= timing.max_airtime {
    return timing.span(start, start + airtime)
      else fail syntax_error("that ends after the year 9999")
  }

  fail syntax_error("an airtime is from 1 to {timing.max_airtime} ms")
}

fn parse_frame(word: Str) -> FrameId {
  if word.parse_digits(16) is some(number) and u32.of(number) is some(frame) { return frame }
  fail syntax_error("a frame is a checksum of up to 32 bits, in hex")
}

fn parse_callsign(word: Str) -> Callsign {
  callsigns.parse(word) else fail syntax_error("a callsign looks like K1ABC or K1ABC-7")
}
