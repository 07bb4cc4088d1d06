// One direction of one path, measured from the receiver's logs.
import ./callsigns { Callsign }
import ./stations { Frame, Station }

// A link isn't rated on fewer frames in the clear than this.
pub const min_clear_frames = 10
const weak_loss_percent = 25
const disputed_stray_percent = 5

// Of the frames that the receiver had a chance to hear, how many it missed.
pub data Tally { chances: Size = 0, missed: Size = 0 } where missed <= chances

fn Tally.add(edit self, was_missed: Bool) {
  self = Tally { chances: @chances + 1, missed: if was_missed { @missed + 1 } else { @missed } }
}

pub data Link {
  sender: Callsign,
  receiver: Callsign,
  receptions: Size = 0,  // All that the receiver logged from the sender.
  matched: Size = 0,  // Those that the sender's logs confirm.
  strays: Size = 0,  // Those that they contradict.
  clear: Tally = Tally {},  // Frames sent while no other station that it hears was sending.
  overlapped: Tally = Tally {},  // Frames sent while one surely was.
  together: Map<Callsign, Tally> = Map(),  // The same frames, under each of those stations.
}

// A frame, with the other stations that were on the air during it.
pub data Airing { frame: Frame, surely_with: List<Callsign>, maybe_with: List<Callsign> }

pub fn airing(frame: Frame, stations: [Station]) -> Airing {
  claim result.frame == frame
  claim every other in result.surely_with {
    other != frame.sender
      and any it in stations { it.callsign == other and it.surely_sent_during(frame) }
  }

  var surely_with = List<Callsign>(), maybe_with = List<Callsign>()
  for station in stations {
    if station.callsign == frame.sender { continue }
    match station.overlap(frame) {
      :certain => surely_with.push(station.callsign)
      :possible => maybe_with.push(station.callsign)
      :apart => {}
    }
  }

  Airing { frame, surely_with, maybe_with }
}

pub fn Link.count_all(edit self, airings: [Airing], receiver: Station) {
  claim @sender == old @sender and @receptions == old @receptions
  claim every other, _ in @together {
    (old @together).has(other) or any airing in airings { airing.surely_with.has(other) }
  }

  for airing in airings { @count(airing, receiver) }
}

// Counts one of the sender's frames, if the receiver had a chance to hear it.
fn Link.count(edit self, airing: Airing, receiver: Station) {
  // A receiver that was off or transmitting is never charged with a miss.
  claim if not receiver.was_on_during(airing.frame) or receiver.may_have_sent_during(airing.frame) {
    identical(self, old self)
  }

  // A frame is held against another station only if that one surely sent at the same time.
  claim every other: Callsign {
    if not airing.surely_with.has(other) { @together.get(other) == (old @together).get(other) }
  }

  was_missed = match receiver.outcome(airing.frame) {
    :heard => false
    :missed => true
    :off | :transmitting | :repeated | :misplaced => return
  }

  // A station that the receiver has never heard is taken to be too far away to interfere.
  rivals = airing.surely_with.filter(other => receiver.has_heard(other))
  if not rivals.is_empty() {
    @overlapped.add(was_missed)
    for rival in rivals { @together.get_or_insert(rival, Tally {}).add(was_missed) }
  } else if not airing.maybe_with.any(other => receiver.has_heard(other)) {
    @clear.add(was_missed)
  }
}

pub fn Link.together_with(self, other: Callsign) -> Tally { @together.get(other) else Tally {} }

pub table Grade | is_heard: Bool {
  good          | true
  weak          | true
  unrated       | true   // It has been heard, but there were too few chances to say how well.
  deaf          | false  // It has never been heard, in spite of enough chances.
  unknown       | false
  disputed      | true  // The two stations' logs disagree, probably because a clock is wrong.
}

pub fn Link.grade(self) -> Grade {
  claim result.is_heard == (@receptions > 0)

  has_enough = @clear.chances >= min_clear_frames
  if @receptions == 0 {
    return if has_enough { :deaf } else { :unknown }
  }

  if @is_disputed() { return :disputed }
  if not has_enough { return :unrated }
  if 100 * @clear.missed >= weak_loss_percent * @clear.chances { :weak } else { :good }
}

// Whether the receiver hears the sender, and their logs agree on when.
pub fn Link.is_trusted(self) -> Bool { @receptions > 0 and not @is_disputed() }

// A stray makes a frame that was heard look missed, so a link with many of them can't be rated.
fn Link.is_disputed(self) -> Bool {
  @strays > 0 and 100 * @strays >= disputed_stray_percent * (@matched + @strays)
}

// Whether the logs say anything at all about it.
pub fn Link.has_evidence(self) -> Bool {
  @receptions > 0 or @clear.chances > 0 or @overlapped.chances > 0
}
