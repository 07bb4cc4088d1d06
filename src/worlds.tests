// Random channels, where the test knows what really happened and the server sees only the logs.
import random
import ./callsigns { Callsign }
import ./clubs { Member }
import ./logs { Reception, StationLog }
import ./sample_logs { Burst, call, log }
import ./timing { ClockError, Span }

const names = ["A", "B", "C", "D", "E"]

// These are true times, in ticks. Each shift is one log, whose clock is `offset` ahead. A steady
// one starts `wander` behind that, and ends as far ahead of it.
pub data Shift {
  station: Callsign,
  span: Span,
  clock_error: ClockError,
  offset: Int,
  wander: ClockError? = none,
}

// What became of a burst.
pub data Fate { burst: Burst, listed_in: List<Shift> = [], fades_at: Set<Callsign> }

pub data Conditions {
  stations: Size = 4,
  shifts: Size = 4,
  checksums: Size = 3,
  pause: Size = 60,            // About how long a station waits between frames.
  fading: Bool = false,        // Whether some paths lose frames for no reason.
  wrong_clocks: Bool = false,  // Whether some logs are further off than they say.
  outsider: Bool = false,      // Whether the last station sends in no logs.
  steady: Bool = false,        // Whether most logs are steady, with a loose clock.
}

pub data World {
  conditions: Conditions,
  tick: Int,  // In milliseconds. A long one takes the clock errors close to their limit.
  stations: List<Callsign>,
  shifts: List<Shift> = [],
  fates: List<Fate> = [],
  paths: Set<(Callsign, Callsign)> = Set(),
  period: Span = timing.all_time,  // What the club asks about.
}

pub fn random_world(seed: u64, conditions: Conditions = Conditions {}) -> World {
  var rng = random.new(seed)
  stations = names[..conditions.stations].map(it => call(it))
  var world = World { conditions, stations, tick: if rng.below(2) == 0 { 1 } else { 5000 } }
  for station in stations {
    for other in stations {
      if other != station and rng.below(3) > 0 { world.paths.add((station, other)) }
    }

    fade_percents = Map.of(stations, it => {
      (it, if conditions.fading { rng.below(2) * rng.below(50) } else { 0 })
    })

    // The clock's offset stays within each log's error, which is often just enough.
    offset = rng.below(7) - 3
    var now = 10, logged_until = 0, sending_until = 0
    for _ in 0..conditions.shifts {
      span = Span { start: now, end: now + 20 + rng.below(300) }
      is_wrong = conditions.wrong_clocks and rng.below(20) == 0
      var shift = Shift {
        station,
        span,
        clock_error: offset.abs() + rng.below(2) * rng.below(9),
        offset: if is_wrong { offset + rng.below(15) - 7 } else { offset },
      }

      if conditions.steady {
        if rng.below(4) > 0 { shift.loosen(is_wrong, edit rng) }

        // An honest log starts after the last one's frames have ended, and doesn't overlap it. With
        // wrong clocks it starts just where that one ended, so setting can move it in among those.
        gap = shift.reading(span.start) - logged_until
        wait = if conditions.wrong_clocks { -gap } else { max(-gap, 1) }
        shift.span = Span { start: span.start + wait, end: span.end + wait }
        now = shift.span.start
        logged_until = shift.reading(shift.span.end)
      }

      world.shifts.push(shift)

      loop {
        start = max(now, sending_until) + rng.below(3) * rng.below(conditions.pause)
        now = start + 1 + rng.below(25)
        if start >= shift.span.end { break }

        // A frame that outlasts its log may be nearly as long as the longest.
        if now > shift.span.end { now += rng.below(2) * rng.below(90) }
        sending_until = now
        frame = u32(rng.below(conditions.checksums))
        world.fates.push(Fate {
          burst: Burst { sender: station, span: Span { start, end: now }, frame },
          fades_at: Set.of(stations.filter(it => rng.below(100) < fade_percents[it])),
        })
      }

      // A clock that jumps mustn't make the logs overlap, since the server refuses that.
      now = shift.span.end
        + rng.below(2) * rng.below(40)
        + if conditions.wrong_clocks { 14 } else { 0 }
    }
  }

  world.list_bursts(edit rng)
  world.period = world.random_period(edit rng)
  world
}

// A frame is listed in each log that it touches, or in just one of them. But a steady log that
// leaves one out isn't honest, since a retry could give a wrong fix.
fn World.list_bursts(edit self, edit rng: random.Rng) {
  may_leave_out = @conditions.wrong_clocks or not @conditions.steady
  for edit fate in @fates {
    burst = fate.burst
    touched = @shifts.filter(it => it.station == burst.sender and clash(it.span, burst.span))
    is_in_one = may_leave_out and rng.below(2) == 0
    fate.listed_in = if is_in_one { [touched[rng.below(touched.size)]] } else { touched }
  }
}

fn Shift.loosen(edit self, is_wrong: Bool, edit rng: random.Rng) {
  wander = rng.below(3)
  @wander = wander
  @offset = rng.below(21) - 10
  needed = if is_wrong { wander } else { @offset.abs() + wander }
  @clock_error = min(needed + rng.below(2) * rng.below(12), 12)
}

// What its clock says at a true time.
pub fn Shift.reading(self, time: Int) -> Int {
  third = (3 * (time - @span.start) / (@span.end - @span.start)).clamp(0, 2)
  time + @offset + (@wander else 0) * (third - 1)
}

// Mistakes are likeliest where a period begins or ends close to a frame or to the edge of a log.
fn World.random_period(self, edit rng: random.Rng) -> Span {
  spans = @shifts.map(it => it.span) + @fates.map(it => it.burst.span)
  (one, other) = (spans[rng.below(spans.size)], spans[rng.below(spans.size)])
  start = max(min(one.start, other.start) - rng.below(12), 0)
  Span {
    start: start * @tick,
    end: max(max(one.end, other.end) + rng.below(12), start + 1) * @tick,
  }
}

pub fn clash(a: Span, b: Span) -> Bool { max(a.start, b.start) < min(a.end, b.end) }

// A frame that doesn't fade is lost only to a receiver that's off, transmitting, or hearing two at
// once.
fn World.delivers(self, fate: Fate, shift: Shift) -> Bool {
  if fate.fades_at.has(shift.station) { return false }

  burst = fate.burst
  is_on = shift.span.start <= burst.span.start and burst.span.end < shift.span.end
  is_on and @paths.has((burst.sender, shift.station)) and not @fates.any(it => {
    other = it.burst
    clash(other.span, burst.span)
      and other.sender != burst.sender
      and (other.sender == shift.station or @paths.has((other.sender, shift.station)))
  })
}

fn World.log_for(self, shift: Shift) -> StationLog {
  var sent = List<Burst>(), heard = List<Reception>()
  for fate in @fates {
    burst = fate.burst
    if fate.listed_in.has(shift) {
      sent.push(Burst { ..burst, span: @by_clock(burst.span, shift) })
    } else if @delivers(fate, shift) {
      at = shift.reading(burst.span.end) * @tick
      heard.push(Reception { sender: burst.sender, frame: burst.frame, at })
    }
  }

  wander = shift.wander.map(it => it * @tick)
  log(sent, heard, @by_clock(shift.span, shift), shift.clock_error * @tick, wander)
}

fn World.by_clock(self, span: Span, shift: Shift) -> Span {
  Span { start: shift.reading(span.start) * @tick, end: shift.reading(span.end) * @tick }
}

pub fn World.members(self) -> List<Member> {
  count = @stations.size - if @conditions.outsider { 1 } else { 0 }
  @stations[..count].map(callsign => Member {
    callsign,
    logs: @shifts.filter(it => it.station == callsign).map(it => @log_for(it)),
  })
}
