// One direction of one path, measured from the receiver's logs.
import ./callsigns { Callsign }
import ./logs { LogName }
import ./outsiders { Intrusions, is_heard_during }
import ./stations { Frame, Station, surely_overlaps }

// A link isn't rated on fewer frames in the clear than this.
pub const min_clear_frames = 10
const weak_loss_percent = 25
const disputed_stray_percent = 5

// Of the frames that the receiver had a chance to hear, how many it missed.
pub data Tally { chances: Size = 0, missed: Size = 0 } where missed <= chances

fn Tally.add(edit self, was_missed: Bool) {
  self = Tally { chances: @chances + 1, missed: if was_missed { @missed + 1 } else { @missed } }
}

pub data Link {
  sender: Callsign,
  receiver: Callsign,
  receptions: Size = 0,  // All that the receiver logged from the sender.
  matched: Size = 0,  // Those that the sender's logs confirm.
  strays: Size = 0,  // Those that they contradict.
  clear: Tally = Tally {},  // Frames sent while no other station that it hears was sending.
  repeated: Size = 0,  // Those that would be clear, but were too near an identical one.
  overlapped: Tally = Tally {},  // Frames sent while another surely was.
  together: Map<Callsign, Tally> = Map(),  // Those frames, under each station whose log shows it.
}

// A frame, with the other stations that were on the air during it.
pub data Airing {
  frame: Frame,
  surely_with: List<LogName>,  // Each log that shows it.
  maybe_with: List<Callsign>,  // These include the sure ones.
}

spec fn has_no_repeats(callsigns: [Callsign]) -> Bool {
  every j in 0..callsigns.size {
    every i in 0..j { callsigns[i] != callsigns[j] }
  }
}

pub fn are_distinct(stations: [Station]) -> Bool {
  every j in 0..stations.size {
    every i in 0..j { stations[i].callsign != stations[j].callsign }
  }
}

pub spec fn Airing.is_surely_with(self, other: Callsign) -> Bool {
  any it in @surely_with { it.0 == other }
}

// Whether it names just the other stations that were, or may have been, sending.
pub spec fn Airing.is_true_of(self, stations: [Station]) -> Bool {
  names_members(@frame, @surely_with, @maybe_with, stations)
}

spec fn names_members(
  frame: Frame,
  surely_with: [LogName],
  maybe_with: [Callsign],
  stations: [Station],
) -> Bool {
  (every sure: LogName {
    surely_with.has(sure)
      == (sure.0 != frame.sender and any it in stations {
        it.callsign == sure.0 and it.surely_overlaps_in(frame, sure.1)
      })
  })
    and every other: Callsign {
      maybe_with.has(other)
        == (other != frame.sender
          and any it in stations { it.callsign == other and it.may_have_sent_during(frame) })
    }
}

pub fn airing(frame: Frame, stations: [Station]) -> Airing {
  claim result.frame == frame and result.is_true_of(stations)

  var surely_with = List<LogName>(), maybe_with = List<Callsign>()
  for done, station in stations {
    invariant names_members(frame, surely_with, maybe_with, stations[..done])

    if station.callsign == frame.sender { continue }
    match station.overlap(frame) {
      :certain(starts) => surely_with.extend(starts.map(start => (station.callsign, start)))
      :possible => {}
      :apart => continue
    }

    maybe_with.push(station.callsign)
  }

  Airing { frame, surely_with, maybe_with }
}

// ## What the tallies mean

// A rival is a third station that the receiver has heard, whether or not in the period.
spec fn is_rival(station: Station, frame: Frame, receiver: Station) -> Bool {
  station.callsign != frame.sender and receiver.senders_heard.has(station.callsign)
}

// Whether it surely sent during the frame, by a log that doesn't disagree with the receiver's.
pub spec fn is_shown_sending(station: Station, frame: Frame, receiver: Station) -> Bool {
  any log in station.logbook.logs {
    surely_overlaps(log, frame)
      and not receiver.disagrees_with((station.callsign, log.saved_span.start), frame.span.start)
  }
}

// Whether an outsider that the receiver has heard was sending too. Nothing is held against that
// one.
pub spec fn meets_outsider(frame: Frame, receiver: Station, stations: [Station]) -> Bool {
  any other: Callsign {
    other != frame.sender
      and receiver.senders_heard.has(other)
      and is_heard_during(stations, other, frame)
  }
}

pub spec fn is_clear(frame: Frame, receiver: Station, stations: [Station]) -> Bool {
  receiver.had_a_chance(frame)
    and not meets_outsider(frame, receiver, stations)
    and not any it in stations {
      is_rival(it, frame, receiver) and it.may_have_sent_during(frame)
    }
}

// Whether it would be clear, but for an identical frame that's too near it.
spec fn is_repeated(frame: Frame, receiver: Station, stations: [Station]) -> Bool {
  is_clear(frame.alone(), receiver, stations) and not is_clear(frame, receiver, stations)
}

pub spec fn is_overlapped(frame: Frame, receiver: Station, stations: [Station]) -> Bool {
  receiver.had_a_chance(frame)
    and (meets_outsider(frame, receiver, stations) or any it in stations {
      is_rival(it, frame, receiver) and is_shown_sending(it, frame, receiver)
    })
}

pub spec fn is_together(
  frame: Frame,
  receiver: Station,
  stations: [Station],
  other: Callsign,
) -> Bool {
  receiver.had_a_chance(frame) and any it in stations {
    it.callsign == other and is_rival(it, frame, receiver) and is_shown_sending(it, frame, receiver)
  }
}

// Whether it counts each of the frames once, as missed unless the receiver logged it.
pub spec fn Tally.counts(self, frames: [Frame], receiver: Station) -> Bool {
  @chances == frames.size and @missed == frames.count(it => not receiver.may_have_heard(it))
}

pub spec fn Link.counts(self, frames: [Frame], receiver: Station, stations: [Station]) -> Bool {
  @clear.counts(frames.filter(it => is_clear(it, receiver, stations)), receiver)
    and @repeated == frames.count(it => is_repeated(it, receiver, stations))
    and @overlapped.counts(frames.filter(it => is_overlapped(it, receiver, stations)), receiver)
    and every other: Callsign {
      @together_with(other)
        .counts(frames.filter(it => is_together(it, receiver, stations, other)), receiver)
    }
}

pub spec fn Link.counts_nothing(self) -> Bool {
  @clear.chances == 0 and @repeated == 0 and @overlapped.chances == 0 and @together.is_empty()
}

spec fn Tally.follows(self, before: Tally, is_counted: Bool, was_missed: Bool) -> Bool {
  @chances == before.chances + (if is_counted { 1 } else { 0 })
    and @missed == before.missed + (if is_counted and was_missed { 1 } else { 0 })
}

// ## Counting

pub fn Link.count_all(
  edit self,
  airings: [Airing],
  receiver: Station,
  intrusions: Intrusions,
  stations: ProofOnly<List<Station>>,
) {
  proved require @counts_nothing(), every it in airings { it.is_true_of(stations) }
  proved require every it in airings {
    intrusions.meet(it.frame) == meets_outsider(it.frame, receiver, stations)
  }

  claim @counts(airings.map(it => it.frame), receiver, stations)
  claim @sender == old @sender and @receiver == old @receiver and @receptions == old @receptions
  claim every other, _ in @together {
    (old @together).has(other) or any airing in airings { airing.is_surely_with(other) }
  }

  for done, airing in airings {
    invariant @counts(airings[..done].map(it => it.frame), receiver, stations)

    @count(airing, receiver, intrusions, stations)
  }
}

// Counts one of the sender's frames, if the receiver had a chance to hear it.
fn Link.count(
  edit self,
  airing: Airing,
  receiver: Station,
  intrusions: Intrusions,
  stations: ProofOnly<List<Station>>,
) {
  proved require airing.is_true_of(stations)
  proved require intrusions.meet(airing.frame) == meets_outsider(airing.frame, receiver, stations)
  spec frame = airing.frame
  spec is_miss = not receiver.may_have_heard(frame)
  claim @clear.follows(old @clear, is_clear(frame, receiver, stations), is_miss)
  claim @repeated == old @repeated + if is_repeated(frame, receiver, stations) { 1 } else { 0 }
  claim @overlapped.follows(old @overlapped, is_overlapped(frame, receiver, stations), is_miss)
  claim every other: Callsign {
    @together_with(other).follows(
      (old self).together_with(other),
      is_together(frame, receiver, stations, other),
      is_miss,
    )
  }

  // A receiver that was off or transmitting is never charged with a miss.
  claim if not receiver.was_on_during(airing.frame) or receiver.may_have_sent_during(airing.frame) {
    identical(self, old self)
  }

  // A frame is held against another station only if that one surely sent at the same time.
  claim every other: Callsign {
    if not airing.is_surely_with(other) { @together.get(other) == (old @together).get(other) }
  }

  outcome = receiver.outcome(airing.frame)
  if outcome is not (:heard | :missed | :repeated) { return }

  was_missed = outcome is :missed
  has_outsider = intrusions.meet(airing.frame)
  is_alone_on_air = not has_outsider and not airing.may_have_rival(receiver)
  prove is_clear(frame.alone(), receiver, stations) == is_alone_on_air
  if is_alone_on_air {
    if outcome is :repeated { @repeated += 1 } else { @clear.add(was_missed) }
  } else if outcome is not :repeated {
    rivals = airing.rivals_at(receiver, stations)
    prove every other: Callsign {
      rivals.has(other) == is_together(frame, receiver, stations, other)
    }

    prove if not rivals.is_empty() { is_together(frame, receiver, stations, rivals[0]) }
    if has_outsider or not rivals.is_empty() {
      @overlapped.add(was_missed)
      add_to_each(edit @together, rivals, was_missed)
    }
  }
}

fn Airing.may_have_rival(self, receiver: Station) -> Bool {
  @maybe_with.any(other => receiver.senders_heard.has(other))
}

// The stations that the frame is held against. One that the receiver has never heard is taken to be
// too far away to interfere.
fn Airing.rivals_at(self, receiver: Station, stations: ProofOnly<List<Station>>) -> List<Callsign> {
  proved require @is_true_of(stations)
  claim has_no_repeats(result)
  claim every other in result { @is_surely_with(other) }
  claim every other: Callsign {
    result.has(other) == any it in stations {
      it.callsign == other
        and is_rival(it, @frame, receiver)
        and is_shown_sending(it, @frame, receiver)
    }
  }

  prove every it in stations {
    every log in it.logbook.logs {
      if it.callsign != @frame.sender and surely_overlaps(log, @frame) {
        @surely_with.has((it.callsign, log.saved_span.start))
      }
    }
  }

  var rivals = List<Callsign>()
  for done, (other, log_start) in @surely_with {
    invariant every rival: Callsign {
      rivals.has(rival)
        == (receiver.senders_heard.has(rival) and any it in @surely_with[..done] {
          it.0 == rival and not receiver.disagrees_with(it, @frame.span.start)
        })
    }

    if receiver.senders_heard.has(other)
        and not receiver.disagrees_with((other, log_start), @frame.span.start) {
      rivals.push_unique(other)
    }
  }

  rivals
}

fn add_to_each(edit tallies: Map<Callsign, Tally>, rivals: [Callsign], was_missed: Bool) {
  proved require has_no_repeats(rivals)
  claim every other: Callsign {
    if rivals.has(other) {
      tallies.get(other) is some(it)
        and it.follows((old tallies).get(other) else Tally {}, true, was_missed)
    } else {
      tallies.get(other) == (old tallies).get(other)
    }
  }

  for done, rival in rivals {
    invariant every other: Callsign {
      if rivals[..done].has(other) {
        tallies.get(other) is some(it)
          and it.follows((old tallies).get(other) else Tally {}, true, was_missed)
      } else {
        tallies.get(other) == (old tallies).get(other)
      }
    }

    tallies.get_or_insert(rival, Tally {}).add(was_missed)
  }
}

pub fn Link.together_with(self, other: Callsign) -> Tally { @together.get(other) else Tally {} }

pub table Grade | is_heard: Bool {
  good          | true
  weak          | true
  unrated       | true   // It has too few clear frames, or its repeated ones could make it weak.
  deaf          | false  // It has never been heard, in spite of enough chances.
  unknown       | false
  disputed      | true  // The two stations' logs disagree, probably because a clock is wrong.
}

pub fn Link.grade(self) -> Grade {
  claim result.is_heard == (@receptions > 0)

  has_enough = @clear.chances >= min_clear_frames
  if @receptions == 0 {
    return if has_enough { :deaf } else { :unknown }
  }

  if @is_disputed() { return :disputed }
  if not has_enough { return :unrated }
  if is_weak(@clear.missed, @clear.chances) { return :weak }

  // It's the lost frames that get repeated, and the logs can't say which try was heard.
  if is_weak(@clear.missed + @repeated, @clear.chances + @repeated) { :unrated } else { :good }
}

fn is_weak(missed: Int, chances: Int) -> Bool { 100 * missed >= weak_loss_percent * chances }

// Leaving out repeated frames never makes a weak link good, whichever of them were really lost.
pub proof fn good_links_lose_little(
  link: Link,
  frames: [Frame],
  receiver: Station,
  stations: [Station],
) {
  require link.counts(frames, receiver, stations)  // `Survey.new` claims this.

  spec sent = frames.count(it => is_clear(it.alone(), receiver, stations))
  spec surely_heard =
    frames.count(it => is_clear(it, receiver, stations) and receiver.may_have_heard(it))
  claim if link.grade() is :good { 4 * surely_heard > 3 * sent }

  clear_frames_add_up(frames, receiver, stations)
}

proof fn clear_frames_add_up(frames: [Frame], receiver: Station, stations: [Station]) {
  spec clear = frames.filter(it => is_clear(it, receiver, stations))
  claim frames.count(it => is_clear(it.alone(), receiver, stations))
    == clear.size + frames.count(it => is_repeated(it, receiver, stations))
  claim clear.size
    == clear.count(it => not receiver.may_have_heard(it))
      + frames.count(it => is_clear(it, receiver, stations) and receiver.may_have_heard(it))

  if frames.last() is some(last) {
    prove if is_clear(last, receiver, stations) { is_clear(last.alone(), receiver, stations) }
    clear_frames_add_up(frames[..frames.size - 1], receiver, stations)
  }
}

// Whether the receiver hears the sender, and their logs agree on when.
pub fn Link.is_trusted(self) -> Bool { @receptions > 0 and not @is_disputed() }

// A stray makes a frame that was heard look missed, so a link with many of them can't be rated.
fn Link.is_disputed(self) -> Bool { has_many_strays(@matched, @strays) }

pub fn has_many_strays(matched: Size, strays: Size) -> Bool {
  strays > 0 and 100 * strays >= disputed_stray_percent * (matched + strays)
}

// Whether the logs say anything at all about it.
pub fn Link.has_evidence(self) -> Bool {
  @receptions > 0 or @clear.chances > 0 or @overlapped.chances > 0
}
