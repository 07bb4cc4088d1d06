// Saves a club's logs and reports on them, as the server does, for tests that need no connection.
import ./callsigns { Callsign }
import ./excerpts { Excerpt }
import ./logs { StationLog }
import ./reports
import ./sample_logs { call }
import ./state { Limits, State }
import ./survey { Survey }
import ./timing { Span }

// It's after the end of every log in the tests.
pub const today = Moment.from_seconds(1_800_000_000)

// The usual quotas, on a server with memory to spare.
pub const roomy = Limits { bytes_in_all: Int.max_value() }

// A station's logs, as it sent them.
pub data Member { callsign: Callsign, logs: List<StationLog> }

pub fn member(name: Str, logs: [StationLog]) -> Member { Member { callsign: call(name), logs } }

pub fn state_of(members: [Member]) -> State {
  var state = State()
  for it in members {
    for log in it.logs {
      expect state.apply(it.callsign, :add(log), today, roomy) == :saved
    }
  }

  state
}

pub fn survey_of(members: [Member], period: Span) -> Survey {
  Survey(Excerpt(state_of(members), period).stations())
}

pub fn report(kind: reports.Kind, members: [Member], period: Span = timing.all_time) -> List<Text> {
  reports.lines(kind, survey_of(members, period))
}

pub fn clock_lines(members: [Member], period: Span = timing.all_time) -> List<Text> {
  reports.clocks(state_of(members), period)
}

// The lines of LINKS for what W1RLY hears.
pub fn links_to_relay(members: [Member], period: Span = timing.all_time) -> List<Text> {
  report(:links, members, period).filter(line => line.contains(">W1RLY "))
}
