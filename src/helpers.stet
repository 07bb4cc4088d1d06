// Finds the stations that are well placed to relay for a path that's in trouble.
import ./callsigns { Callsign }
import ./collisions
import ./links { Link, Tally }
import ./survey { Survey }

const max_helpers_per_path = 3

pub type Trouble = collides | one_way | weak

// `delivery` is the share of frames that would get through both hops, in the clear.
pub data Helper { station: Callsign, delivery: F64 }

// The helpers are listed best first, and there may be none.
pub data Advice { sender: Callsign, receiver: Callsign, trouble: Trouble, helpers: List<Helper> }

pub fn advise(survey: Survey) -> List<Advice> {
  colliding = Set.of(collisions.find(survey).map(it => (it.first.station, it.second.station)))
  survey.known_links().filter_map(link => {
    (sender, receiver) = (link.sender, link.receiver)
    collides = colliding.has((sender, receiver)) or colliding.has((receiver, sender))
    trouble = try trouble_with(link.grade(), survey.grade(receiver, sender).is_heard, collides)
    Advice { sender, receiver, trouble, helpers: best_helpers(survey, link) }
  })
}

// Two stations that are just out of each other's range, and do no harm, aren't in trouble.
table trouble_with(grade: links.Grade, is_heard_in_reverse: Bool, collides: Bool) -> Trouble? {
  :deaf or :weak | _    | true => :collides
  :deaf          | true | _    => :one_way
  :weak          | _    | _    => :weak
  _              | _    | _    => none
}

fn best_helpers(survey: Survey, direct: Link) -> List<Helper> {
  var found = survey.members.filter_map(station => helper(survey, direct, station))
  found.sort_by(it => -it.delivery)
  found.truncate(max_helpers_per_path)
  found
}

// Each hop has to be good in the direction that the frames would travel.
fn helper(survey: Survey, direct: Link, station: Callsign) -> Helper? {
  inbound = try survey.link(direct.sender, station)
  outbound = try survey.link(station, direct.receiver)
  if inbound.grade() is not :good or outbound.grade() is not :good { return none }

  through_helper = delivery([inbound.clear, outbound.clear])
  if through_helper > delivery([direct.clear]) {
    Helper { station, delivery: through_helper }
  } else {
    none
  }
}

// This divides just once, so that two routes that deliver the same share are rounded alike.
fn delivery(hops: [Tally]) -> F64 {
  var delivered = 1, chances = 1
  for hop in hops {
    delivered *= hop.chances - hop.missed
    chances *= hop.chances
  }

  F64(delivered) / F64(chances)
}
