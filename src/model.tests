// A plain model of the reports. It follows the words of README.md and NOTES.md, scans every entry
// of the whole logs, and calls none of the code that it checks.
import ./callsigns { Callsign }
import ./clubs { Member }
import ./links { Tally }
import ./logs { Reception, StationLog, Transmission }
import ./timing { Span }

pub data Model { members: List<Keeper>, period: Span }

pub fn Model.new(members: [Member], period: Span) -> Model {
  keepers = members.map(it => Keeper {
    callsign: it.callsign,
    logs: it.logs.map(log => take_up(log, it.callsign, members)),
  })

  Model { members: keepers, period }
}

// ## Setting

// A station's logs, as the reports take them.
pub data Keeper { callsign: Callsign, logs: List<Log> }

pub data Log {
  saved_span: Span,
  covered: (Int, Int),
  clock_error: Int,
  sent: List<Transmission>,
  sent_inside: List<Transmission>,  // Those that didn't cross its start or end, as it was sent.
  heard: List<Reception>,
  fast: Int?,  // Only if it's set.
  is_in_conflict: Bool,
}

// For each fix between the two, the receiver's time for the frame's end less the sender's.
fn fixes(own: StationLog, sender: Callsign, theirs: StationLog) -> List<Int> {
  slack = own.clock_error + theirs.clock_error
  own.heard.filter_map(heard => {
    if heard.sender != sender { return none }
    if not surely_holds((theirs.span.start, theirs.span.end), heard.at, heard.at, slack) {
      return none
    }

    [only] = theirs.sent.filter(
      it => it.frame == heard.frame and (it.span.end - heard.at).abs() <= slack
    ) else return none
    heard.at - only.span.end
  })
}

fn take_up(log: StationLog, station: Callsign, members: [Member]) -> Log {
  wander = log.wander else return moved(log, none, log.clock_error)

  var bottom: Int = -log.clock_error, top: Int = log.clock_error
  for other in members {
    for theirs in other.logs {
      for d in fixes(log, other.callsign, theirs) + fixes(theirs, station, log).map(it => -it) {
        bottom = max(bottom, d - wander - theirs.clock_error)
        top = min(top, d + wander + theirs.clock_error)
      }
    }
  }

  if bottom > top {
    return Log { ..moved(log, none, log.clock_error), is_in_conflict: true }
  }

  fast = bottom + (top - bottom) / 2
  error = top - fast + wander
  if error < log.clock_error { moved(log, fast, error) } else { moved(log, none, log.clock_error) }
}

fn moved(log: StationLog, fast: Int?, clock_error: Int) -> Log {
  back = fast else 0
  Log {
    saved_span: log.span,
    covered: (max(log.span.start - back, log.span.start), min(log.span.end - back, log.span.end)),
    clock_error,
    sent: moved_frames(log.sent, back),
    sent_inside: moved_frames(
      log.sent.filter(it => log.span.start <= it.span.start and it.span.end <= log.span.end),
      back,
    ),
    heard: Set.of(log.heard).map(it => Reception { ..it, at: it.at - back }),
    fast,
    is_in_conflict: false,
  }
}

fn moved_frames(sent: [Transmission], back: Int) -> List<Transmission> {
  sent.map(it => Transmission {
    ..it,
    span: Span { start: it.span.start - back, end: it.span.end - back },
  })
}

// ## Counting

pub fn Model.receptions(self, sender: Callsign, receiver: Keeper) -> Int {
  receiver.logs.sum(log => {
    log.heard.count(it => it.sender == sender and @period.start <= it.at < @period.end)
  })
}

fn sends_with(logs: [Log], span: Span, error: Int, sign: Int) -> Bool {
  logs.any(log => log.sent.any(it => {
    slack = sign * (error + log.clock_error)
    it.span.start < span.end + slack and span.start - slack < it.span.end
  }))
}

fn lists(log: Log, sender: Callsign, frame: u32, end: Int, error: Int) -> Bool {
  log.heard.any(it => {
    it.sender == sender and it.frame == frame and (it.at - end).abs() <= error + log.clock_error
  })
}

fn surely_holds(span: (Int, Int), first: Int, last: Int, slack: Int) -> Bool {
  span.0 <= first - slack and last + slack < span.1
}

fn is_listed(sender: Keeper, heard: Reception, error: Int) -> Bool {
  sender.logs.any(log => log.sent.any(it => {
    it.frame == heard.frame and (it.span.end - heard.at).abs() <= error + log.clock_error
  }))
}

// The sender's logs that don't disagree with a receiver's log.
fn agreeing_logs(sender: Keeper, log: Log) -> List<Log> {
  sender.logs.filter(theirs => agree(sender, theirs, log))
}

fn agree(sender: Keeper, theirs: Log, log: Log) -> Bool {
  covered = log.heard.filter(it => {
    it.sender == sender.callsign
      and surely_holds(theirs.covered, it.at, it.at, log.clock_error + theirs.clock_error)
  })

  unmatched = covered.count(it => not is_listed(sender, it, log.clock_error))
  covered.is_empty() or 20 * unmatched < covered.size
}

// For each frame that had a chance: whether it was missed, and who surely or maybe overlapped it.
pub data Chance {
  was_missed: Bool,
  surely: List<Callsign>,
  maybe: List<Callsign>,
  has_outsider: Bool,
  is_repeated: Bool,  // If so, it's in no figure.
}

fn Chance.is_alone_on_air(self) -> Bool { @maybe.is_empty() and not @has_outsider }

pub fn Chance.is_clear(self) -> Bool { not @is_repeated and @is_alone_on_air() }

pub fn Chance.is_clear_but_repeated(self) -> Bool { @is_repeated and @is_alone_on_air() }

pub fn Chance.is_overlapped(self) -> Bool {
  not @is_repeated and (not @surely.is_empty() or @has_outsider)
}

fn has_heard(receiver: Keeper, sender: Callsign) -> Bool {
  receiver.logs.any(log => log.heard.any(it => it.sender == sender))
}

// Each reception that none of its sender's logs surely covers, with the clock error of its log.
fn Model.uncovered(self) -> List<(Reception, Int)> {
  all = @members.flat_map(
    it => it.logs.flat_map(log => log.heard.map(heard => (heard, Int(log.clock_error))))
  )
  all.filter(((heard, error)) => not @members.any(it => {
    it.callsign == heard.sender
      and it.logs.any(log => surely_holds(log.covered, heard.at, heard.at, error + log.clock_error))
  }))
}

pub fn Model.chances(self, sender: Keeper, receiver: Keeper) -> List<Chance> {
  rivals =
    @members.filter(it => it.callsign != sender.callsign and has_heard(receiver, it.callsign))
  outsiders = @uncovered().filter(((heard, _)) => {
    heard.sender != sender.callsign and has_heard(receiver, heard.sender)
  })

  all_sent = sender.logs.flat_map(log => log.sent.map(it => (it.span, it.frame, log.clock_error)))
  var found = List<Chance>()
  for log in receiver.logs {
    agreed_rivals = rivals.map(it => Keeper { ..it, logs: agreeing_logs(it, log) })
    agreed_frames = agreeing_logs(sender, log).flat_map(theirs => {
      theirs.sent_inside.map(it => (it.span, it.frame, theirs.clock_error))
    })

    for (span, frame, error) in agreed_frames {
      slack = error + log.clock_error
      if not surely_holds(log.covered, span.start, span.end, slack) { continue }
      if not surely_holds((@period.start, @period.end), span.start, span.end, slack) { continue }
      if sends_with(receiver.logs, span, error, 1) { continue }

      // One reception could be of any of these, which include the frame itself.
      copies = all_sent.count(((other, other_frame, other_error)) => {
        other_frame == frame
          and (other.end - span.end).abs() <= slack + other_error + log.clock_error
      })

      was_missed = not lists(log, sender.callsign, frame, span.end, error)
      if was_missed
          and receiver.logs.any(it => lists(it, sender.callsign, frame, span.end, error)) {
        continue
      }

      found.push(Chance {
        was_missed,
        surely: agreed_rivals.filter_map(it => if sends_with(it.logs, span, error, -1) {
          it.callsign
        } else {
          none
        }),
        maybe: rivals.filter_map(it => if sends_with(it.logs, span, error, 1) {
          it.callsign
        } else {
          none
        }),
        has_outsider: outsiders.any(((heard, their_error)) => {
          min(heard.at - span.start, span.end - heard.at) > error + their_error
        }),
        is_repeated: copies > 1,
      })
    }
  }

  found
}

pub fn tally(found: [Chance]) -> Tally {
  Tally { chances: found.size, missed: found.count(it => it.was_missed) }
}

// Of the frames that the receiver logged while the sender was surely logging, how many are in the
// sender's logs, and how many aren't.
pub fn Model.confirmations(self, sender: Keeper, receiver: Keeper) -> (Int, Int) {
  var matched = 0, strays = 0
  for log in receiver.logs {
    for heard in log.heard.filter(it => it.sender == sender.callsign) {
      for senders_log in sender.logs {
        slack = log.clock_error + senders_log.clock_error
        if not surely_holds(senders_log.covered, heard.at, heard.at, slack) { continue }
        if not surely_holds((@period.start, @period.end), heard.at, heard.at, slack) { continue }

        if is_listed(sender, heard, log.clock_error) { matched += 1 } else { strays += 1 }
      }
    }
  }

  (matched, strays)
}

// ## The reports

pub fn Model.clocks(self) -> List<Text> {
  members = @members.sorted_by(it => it.callsign)
  members.filter_map(member => {
    logs = member.logs.filter(
      it => it.saved_span.start < @period.end and @period.start < it.saved_span.end
    )
    error = try logs.map(it => it.clock_error).max()
    fasts = logs.filter_map(it => it.fast).sorted()
    others = members
      .filter(other => other.logs.any(theirs => logs.any(log => {
        not agree(other, theirs, log) or not agree(member, log, theirs)
      })))
      .map(it => "{it.callsign}")

    var line = "{member.callsign} logs={logs.size} set={fasts.size}"
    line.add(" conflict={logs.count(it => it.is_in_conflict)}")
    line.add(
      if fasts.is_empty() { " fast=none" } else { " fast={fasts[0]}..{fasts[fasts.size - 1]}" }
    )
    line + " error={error} disagrees={if others.is_empty() { "none" } else { others.join(",") }}"
  })
}

data Path {
  heard: Int = 0,
  matched: Int = 0,
  strays: Int = 0,
  clear: Tally = Tally {},
  repeated: Int = 0,
  overlapped: List<Chance> = [],
}

fn Path.grade(self) -> Str {
  if @heard == 0 {
    return if @clear.chances >= 10 { "deaf" } else { "unknown" }
  }

  if @strays > 0 and 20 * @strays >= @matched + @strays { return "disputed" }
  if @clear.chances < 10 { return "unrated" }
  if 4 * @clear.missed >= @clear.chances { return "weak" }
  if 4 * (@clear.missed + @repeated) >= @clear.chances + @repeated { "unrated" } else { "good" }
}

fn Path.is_heard(self) -> Bool { @heard > 0 }

fn Path.during(self, other: Callsign) -> Tally {
  tally(@overlapped.filter(it => it.surely.has(other)))
}

// The test of three standard errors is squared and multiplied out, so that it's exact.
fn Path.suffers_from(self, other: Callsign) -> Bool {
  (together, clear) = (@during(other), @clear)
  (chances, missed) = (together.chances + clear.chances, together.missed + clear.missed)
  both = together.chances * clear.chances
  extra = together.missed * clear.chances - clear.missed * together.chances
  together.chances >= 5
    and clear.chances >= 10
    and 10 * extra >= both
    and extra * extra * chances >= 9 * missed * (chances - missed) * both
}

// The share of its clear frames that got through.
fn Path.delivery(self) -> Share {
  Share { part: @clear.chances - @clear.missed, whole: @clear.chances }
}

data Share { part: Int, whole: Int }

fn Share.times(self, other: Share) -> Share {
  Share { part: @part * other.part, whole: @whole * other.whole }
}

fn Share.exceeds(self, other: Share) -> Bool { @part * other.whole > other.part * @whole }

fn ratio(tally: Tally) -> Text { "{tally.missed}/{tally.chances}" }

// Every station that was named in a log, in order, and the path between each two.
pub type Chart {
  stations: List<Callsign>,
  members: List<Callsign>,
  paths: Map<(Callsign, Callsign), Path>,
}

pub fn Model.chart(self) -> Chart {
  members = @members.map(it => it.callsign).sorted()
  senders = @members.flat_map(it => it.logs.flat_map(log => log.heard.map(heard => heard.sender)))
  var chart = Chart { stations: Set.of(members + senders).keys().sorted(), members, paths: Map() }
  for sender in chart.stations {
    for receiver in chart.stations { chart.paths[(sender, receiver)] = @path(sender, receiver) }
  }

  chart
}

fn Model.path(self, from: Callsign, to: Callsign) -> Path {
  if from == to { return Path {} }
  receiver = @members.first_where(it => it.callsign == to) else return Path {}
  heard = @receptions(from, receiver)
  sender = @members.first_where(it => it.callsign == from) else return Path { heard }
  (matched, strays) = @confirmations(sender, receiver)
  found = @chances(sender, receiver)
  Path {
    heard,
    matched,
    strays,
    clear: tally(found.filter(it => it.is_clear())),
    repeated: found.count(it => it.is_clear_but_repeated()),
    overlapped: found.filter(it => it.is_overlapped()),
  }
}

fn Chart.grade(self, from: Callsign, to: Callsign) -> Text { @paths[(from, to)].grade() }

// `is_wanted` gets the path and its reverse.
fn Chart.link_lines(self, is_wanted: fn(Path, Path) -> Bool) -> List<Text> {
  var lines = List<Text>()
  for (from, to), path in @paths {
    if path.heard + path.clear.chances + path.overlapped.size == 0 { continue }
    if not is_wanted(path, @paths[(to, from)]) { continue }
    figures = if path.grade() == "disputed" {
      "unmatched={path.strays}"
    } else {
      "lost_clear={ratio(path.clear)} lost_overlapped={ratio(tally(path.overlapped))}"
    }

    lines.push("{from}>{to} {path.grade()} reverse={@grade(to, from)} heard={path.heard} {figures}")
  }

  lines
}

pub fn Chart.links(self) -> List<Text> { @link_lines((_, _) => true) }

pub fn Chart.weak(self) -> List<Text> { @link_lines((path, _) => path.grade() == "weak") }

pub fn Chart.one_way(self) -> List<Text> {
  @link_lines((path, back) => path.is_heard() and back.grade() == "deaf")
}

fn Chart.collide_at(self, a: Callsign, b: Callsign, relay: Callsign) -> Bool {
  (from_a, from_b) = (@paths[(a, relay)], @paths[(b, relay)])
  @members.has(a)
    and @members.has(b)
    and [from_a, from_b].all(path => path.is_heard() and path.grade() != "disputed")
    and (from_a.suffers_from(b) or from_b.suffers_from(a))
}

fn Chart.cause(self, a: Callsign, b: Callsign) -> Str {
  grades = [@grade(a, b), @grade(b, a)]
  if grades.all(it => it == "deaf") { return "hidden" }
  if grades.any(it => it == "deaf") { return "half_hidden" }
  if grades.any(it => it == "weak") { return "weak_link" }
  if grades.all(it => it == "good") { "in_range" } else { "unknown" }
}

pub fn Chart.collisions(self) -> List<Text> {
  var found = List<(Int, Text)>()
  for (a, b), _ in @paths {
    for relay in @members.filter(relay => a < b and @collide_at(a, b, relay)) {
      (from_a, from_b) = (@paths[(a, relay)], @paths[(b, relay)])
      var line = "{a}+{b} {@cause(a, b)} at={relay} links={@grade(a, b)},{@grade(b, a)}"
      line.add(" lost_clear={ratio(from_a.clear)},{ratio(from_b.clear)}")
      line.add(" lost_together={ratio(from_a.during(b))},{ratio(from_b.during(a))}")
      found.push((from_a.during(b).missed + from_b.during(a).missed, line))
    }
  }

  found.sorted_by(it => -it.0).map(it => it.1)
}

fn Chart.trouble(self, from: Callsign, to: Callsign) -> Text? {
  grade = @grade(from, to)
  if grade != "weak" and grade != "deaf" { return none }
  if @members.any(relay => @collide_at(from, to, relay)) { return "collides" }
  if grade == "weak" { return "weak" }
  if @paths[(to, from)].is_heard() { "one_way" } else { none }
}

pub fn Chart.helpers(self) -> List<Text> {
  @paths.filter_map(((from, to), direct) => {
    trouble = try @trouble(from, to)
    var helpers = @members
      .filter(it => @grade(from, it) == "good" and @grade(it, to) == "good")
      .map(it => (it, @paths[(from, it)].delivery().times(@paths[(it, to)].delivery())))
      .filter(it => it.1.exceeds(direct.delivery()))
    helpers.sort_with((a, b) => a.1.exceeds(b.1))
    via = helpers.first_items(3).map(((station, share)) => {
      "{station}:{(100.0 * (F64(share.part) / F64(share.whole))).to_fixed(0)}%"
    })

    "{from}>{to} {trouble} via={if via.is_empty() { "none" } else { via.join(",") }}"
  })
}
