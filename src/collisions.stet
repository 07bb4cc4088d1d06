// Finds pairs of stations that transmit over each other at a third.
import ./callsigns { Callsign }
import ./links { Grade, Link, Tally }
import ./stations { Station }
import ./survey { sent_together, Survey }

const min_overlapped_frames = 5
const min_extra_loss_percent = 10
const min_standard_errors = 3

// Why the two don't wait for each other.
pub type Cause = hidden | half_hidden | weak_link | in_range | unknown

pub table cause(one_way: Grade, other_way: Grade) -> Cause {
  :deaf | :deaf => :hidden
  :deaf | _     => :half_hidden
  _     | :deaf => :half_hidden
  :weak | _     => :weak_link
  _     | :weak => :weak_link
  :good | :good => :in_range
  _     | _     => :unknown
}

// How one of the pair fares at the relay, while the other is sending and in the clear.
pub data Side { station: Callsign, together: Tally, clear: Tally }

pub data Collision { relay: Callsign, first: Side, second: Side }

pub fn Collision.frames_lost(self) -> Int { @first.together.missed + @second.together.missed }

// Whether these are the figures of that station's link to the relay, with `other` as the rival.
spec fn Side.is_from(self, survey: Survey, relay: Callsign, other: Callsign) -> Bool {
  survey.link(@station, relay) is some(link)
    and @clear == link.clear
    and @together == link.together_with(other)
}

// Whether the two overlapped, and something was lost when they did, by their links to the relay.
spec fn Collision.is_from(self, survey: Survey) -> Bool {
  opaque
  (survey.has_overlap(@first.station, @second.station)
      or survey.has_overlap(@second.station, @first.station))
    and (@first.together.missed > 0 or @second.together.missed > 0)
    and if survey.is_in_place() {
      @first.is_from(survey, @relay, @second.station)
        and @second.is_from(survey, @relay, @first.station)
    }
}

// Returns the worst first.
pub fn find(survey: Survey) -> List<Collision> {
  claim every it in result { it.is_from(survey) }

  var found = List<Collision>()
  for relay in survey.members {
    heard = survey.members.filter_map(it => survey.link(it, relay)).filter(it => it.is_trusted())
    for i, first in heard {
      for second in heard[i + 1..] {
        if between(first, second) is some(collision) {
          prove collision.is_from(survey)
          found.push(collision)
        }
      }
    }
  }

  found.sort_by(it => (-it.frames_lost(), it.first.station, it.second.station, it.relay))
  found
}

// Two stations are blamed for a collision only when their transmissions overlapped in time.
pub proof fn blame_needs_an_overlap(stations: [Station], survey: Survey) {
  require survey.has_only_real_overlaps(stations)  // `Survey.new` claims this.
  claim every it in find(survey) {
    sent_together(stations, it.first.station, it.second.station)
      or sent_together(stations, it.second.station, it.first.station)
  }
}

// It's enough that one of the two suffers, since an FM receiver often captures the stronger signal.
fn between(first_link: Link, second_link: Link) -> Collision? {
  claim if result is some(it) {
    it.relay == first_link.receiver
      and it.first == side(first_link, second_link.sender)
      and it.second == side(second_link, first_link.sender)
      and (it.first.together.missed > 0 or it.second.together.missed > 0)
  }

  claim if result is not none {
    first_link.together.has(second_link.sender) or second_link.together.has(first_link.sender)
  }

  first = side(first_link, second_link.sender)
  second = side(second_link, first_link.sender)
  if not first.suffers() and not second.suffers() { return none }
  Collision { relay: first_link.receiver, first, second }
}

fn side(link: Link, other: Callsign) -> Side {
  Side { station: link.sender, together: link.together_with(other), clear: link.clear }
}

// Whether it loses more in an overlap than in the clear, and by more than chance would explain.
// This is a two-proportion z-test, squared and multiplied out so that rounding can't decide a tie.
fn Side.suffers(self) -> Bool {
  claim if result { @together.missed > 0 }

  if @together.chances < min_overlapped_frames { return false }
  if @clear.chances < links.min_clear_frames { return false }

  (together, clear) = (i128(@together.chances), i128(@clear.chances))
  (chances, missed) = (together + clear, i128(@together.missed + @clear.missed))
  scale = together * clear
  extra_loss = i128(@together.missed) * clear - i128(@clear.missed) * together  // Out of `scale`.
  spread = missed * (chances - missed) * scale
  100 * extra_loss >= min_extra_loss_percent * scale
    and extra_loss * extra_loss * chances >= min_standard_errors * min_standard_errors * spread
}
