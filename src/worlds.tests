// Random channels, where the test knows what really happened and the server sees only the logs.
import random
import ./callsigns { Callsign }
import ./channel { call }
import ./excerpts { Excerpt }
import ./logs { Reception, StationLog, Transmission }
import ./state { State }
import ./survey { Survey }
import ./timing { ClockError, Span }

pub const names = ["A", "B", "C", "D", "E"]

// These are true times, in ticks. Each shift is one log, whose clock is `offset` ahead. A steady
// one starts `wander` behind that, and ends as far ahead of it.
pub data Shift {
  station: Size,
  span: Span,
  clock_error: ClockError,
  offset: Int,
  wander: ClockError? = none,
}

pub data Burst { station: Size, listed_in: List<Shift>, span: Span, frame: u32, fades_at: Set<Int> }

pub data Conditions {
  stations: Size = 4,
  shifts: Size = 4,
  checksums: Size = 3,
  pause: Size = 60,            // About how long a station waits between frames.
  fading: Bool = false,        // Whether some paths lose frames for no reason.
  wrong_clocks: Bool = false,  // Whether some logs are further off than they say.
  outsider: Bool = false,      // Whether the last station sends in no logs.
  steady: Bool = false,        // Whether most logs are steady, with a loose clock.
}

pub data World {
  conditions: Conditions,
  tick: Int,  // In milliseconds. A long one takes the clock errors close to their limit.
  shifts: List<Shift> = [],
  bursts: List<Burst> = [],
  paths: Set<(Size, Size)> = Set(),
  period: Span = timing.all_time,  // What the club asks about.
}

pub fn random_world(seed: u64, conditions: Conditions = Conditions {}) -> World {
  var rng = random.new(seed)
  var world = World { conditions, tick: if rng.below(2) == 0 { 1 } else { 5000 } }
  for station in 0..conditions.stations {
    for other in 0..conditions.stations {
      if other != station and rng.below(3) > 0 { world.paths.add((station, other)) }
    }

    fade_percents = List.filled_by(conditions.stations, _ => {
      if conditions.fading { rng.below(2) * rng.below(50) } else { 0 }
    })

    // The clock's offset stays within each log's error, which is often just enough.
    offset = rng.below(7) - 3
    var now = 10, logged_until = 0, sending_until = 0
    for _ in 0..conditions.shifts {
      span = Span { start: now, end: now + 20 + rng.below(300) }
      is_wrong = conditions.wrong_clocks and rng.below(20) == 0
      var shift = Shift {
        station,
        span,
        clock_error: offset.abs() + rng.below(2) * rng.below(9),
        offset: if is_wrong { offset + rng.below(15) - 7 } else { offset },
      }

      if conditions.steady {
        if rng.below(4) > 0 { shift.loosen(is_wrong, edit rng) }

        // An honest log starts after the last one's frames have ended, and doesn't overlap it. With
        // wrong clocks it starts just where that one ended, so setting can move it in among those.
        gap = shift.reading(span.start) - logged_until
        wait = if conditions.wrong_clocks { -gap } else { max(-gap, 1) }
        shift.span = Span { start: span.start + wait, end: span.end + wait }
        now = shift.span.start
        logged_until = shift.reading(shift.span.end)
      }

      world.shifts.push(shift)

      loop {
        start = max(now, sending_until) + rng.below(3) * rng.below(conditions.pause)
        now = start + 1 + rng.below(25)
        if start >= shift.span.end { break }

        // A frame that outlasts its log may be nearly as long as the longest.
        if now > shift.span.end { now += rng.below(2) * rng.below(90) }
        sending_until = now
        world.bursts.push(Burst {
          station,
          listed_in: [],
          span: Span { start, end: now },
          frame: u32(rng.below(conditions.checksums)),
          fades_at: Set.of(
            List
              .filled_by(conditions.stations, i => i)
              .filter(i => rng.below(100) < fade_percents[i])
          ),
        })
      }

      // A clock that jumps mustn't make the logs overlap, since the server refuses that.
      now = shift.span.end
        + rng.below(2) * rng.below(40)
        + if conditions.wrong_clocks { 14 } else { 0 }
    }
  }

  world.list_bursts(edit rng)
  world.period = world.random_period(edit rng)
  world
}

// A frame is listed in each log that it touches, or in just one of them. But a steady log that
// leaves one out isn't honest, since a retry could give a wrong fix.
fn World.list_bursts(edit self, edit rng: random.Rng) {
  may_leave_out = @conditions.wrong_clocks or not @conditions.steady
  for edit burst in @bursts {
    touched = @shifts.filter(it => it.station == burst.station and clash(it.span, burst.span))
    is_in_one = may_leave_out and rng.below(2) == 0
    burst.listed_in = if is_in_one { [touched[rng.below(touched.size)]] } else { touched }
  }
}

fn Shift.loosen(edit self, is_wrong: Bool, edit rng: random.Rng) {
  wander = rng.below(3)
  @wander = wander
  @offset = rng.below(21) - 10
  needed = if is_wrong { wander } else { @offset.abs() + wander }
  @clock_error = min(needed + rng.below(2) * rng.below(12), 12)
}

// What its clock says at a true time.
pub fn Shift.reading(self, time: Int) -> Int {
  third = (3 * (time - @span.start) / (@span.end - @span.start)).clamp(0, 2)
  time + @offset + (@wander else 0) * (third - 1)
}

// Mistakes are likeliest where a period begins or ends close to a frame or to the edge of a log.
fn World.random_period(self, edit rng: random.Rng) -> Span {
  spans = @shifts.map(it => it.span) + @bursts.map(it => it.span)
  (one, other) = (spans[rng.below(spans.size)], spans[rng.below(spans.size)])
  start = max(min(one.start, other.start) - rng.below(12), 0)
  Span {
    start: start * @tick,
    end: max(max(one.end, other.end) + rng.below(12), start + 1) * @tick,
  }
}

pub fn clash(a: Span, b: Span) -> Bool { max(a.start, b.start) < min(a.end, b.end) }

// A frame that doesn't fade is lost only to a receiver that's off, transmitting, or hearing two at
// once.
fn World.delivers(self, burst: Burst, shift: Shift) -> Bool {
  if burst.fades_at.has(shift.station) { return false }

  is_on = shift.span.start <= burst.span.start and burst.span.end < shift.span.end
  is_on and @paths.has((burst.station, shift.station)) and not @bursts.any(other => {
    clash(other.span, burst.span)
      and other.station != burst.station
      and (other.station == shift.station or @paths.has((other.station, shift.station)))
  })
}

fn World.log_of(self, shift: Shift) -> StationLog {
  var sent = List<Transmission>(), heard = List<Reception>()
  for burst in @bursts {
    if burst.listed_in.has(shift) {
      sent.push(Transmission { span: @by_clock(burst.span, shift), frame: burst.frame })
    } else if @delivers(burst, shift) {
      at = shift.reading(burst.span.end) * @tick
      heard.push(Reception { sender: call(names[burst.station]), frame: burst.frame, at })
    }
  }

  StationLog(
    @by_clock(shift.span, shift),
    shift.clock_error * @tick,
    sent,
    heard,
    shift.wander.map(it => it * @tick),
  )
}

fn World.by_clock(self, span: Span, shift: Shift) -> Span {
  Span { start: shift.reading(span.start) * @tick, end: shift.reading(span.end) * @tick }
}

// A station's logs, as it sent them.
pub data Member { callsign: Callsign, logs: List<StationLog> }

pub fn World.members(self) -> List<Member> {
  count = @conditions.stations - if @conditions.outsider { 1 } else { 0 }
  List.filled_by(count, i => Member {
    callsign: call(names[i]),
    logs: @shifts.filter(it => it.station == i).map(it => @log_of(it)),
  })
}

pub fn state_of(members: [Member]) -> State {
  var state = State()
  for member in members {
    for log in member.logs {
      _ = state.apply(member.callsign, :add(log), Moment.from_seconds(1_800_000_000))
    }
  }

  state
}

// Saves the logs and surveys them, as the server does.
pub fn survey_of(members: [Member], period: Span) -> Survey {
  Survey(Excerpt(state_of(members), period).stations())
}
