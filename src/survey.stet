// The directed map of who hears whom.
import ./callsigns { Callsign }
import ./links { Grade, Link }
import ./stations { Frame, Station }

pub type Survey {
  pub readonly members: List<Callsign>,  // The stations that have logs, in order.
  // Each key is a sender and a receiver. There's a link each way between any two members, and one
  // from each other station to the members that heard it.
  links: Map<(Callsign, Callsign), Link>,
}

spec fn has_logged(stations: [Station], sender: Callsign, receiver: Callsign) -> Bool {
  any station in stations {
    station.callsign == receiver and any log in station.logs {
      any it in log.heard { it.sender == sender }
    }
  }
}

// Whether each of the two logged a transmission, and no clock error could have kept those apart.
pub spec fn sent_together(stations: [Station], one: Callsign, other: Callsign) -> Bool {
  any frame: Frame {
    (any it in stations { it.callsign == one and it.has_sent(frame) })
      and (any it in stations { it.callsign == other and it.surely_sent_during(frame) })
  }
}

pub spec fn Survey.has_only_real_overlaps(self, stations: [Station]) -> Bool {
  every key, link in @links {
    link.sender == key.0
      and every other, _ in link.together { sent_together(stations, key.0, other) }
  }
}

spec fn Survey.is_backed_by(self, stations: [Station]) -> Bool {
  every key, link in @links {
    if link.receptions > 0 { has_logged(stations, key.0, key.1) }
  }
}

pub fn Survey.new(stations: [Station]) -> Survey {
  claim result.has_only_real_overlaps(stations)

  // Hearing a station never implies being heard by it: only a receiver's own logs say that it
  // hears.
  claim every sender: Callsign {
    every receiver: Callsign {
      if result.grade(sender, receiver).is_heard { has_logged(stations, sender, receiver) }
    }
  }

  var survey = Survey { members: stations.map(it => it.callsign).sorted(), links: Map() }
  survey.count_receptions(stations)
  for sender in stations { survey.count_frames(sender, stations) }
  survey
}

fn Survey.link_to_edit(edit self, sender: Callsign, receiver: Callsign) -> edit Link {
  @links.get_or_insert((sender, receiver), Link { sender, receiver })
}

fn Survey.count_receptions(edit self, stations: [Station]) {
  claim if (old self).has_only_real_overlaps(stations) { @has_only_real_overlaps(stations) }
  claim if (old self).is_backed_by(stations) { @is_backed_by(stations) }

  positions = Map.of_pairs(List.filled_by(stations.size, i => (stations[i].callsign, i)))
  for receiver in stations {
    for log in receiver.logs {
      for reception in log.heard {
        if not receiver.period.has(reception.at) { continue }
        edit link = @link_to_edit(reception.sender, receiver.callsign)
        link.receptions += 1
        position = positions.get(reception.sender) else continue
        is_confirmed = stations[position].confirms(reception, log.clock_error) else continue
        if is_confirmed { link.matched += 1 } else { link.strays += 1 }
      }
    }
  }
}

fn Survey.count_frames(edit self, sender: Station, stations: [Station]) {
  proved require any it in stations { identical(it, sender) }
  claim if (old self).has_only_real_overlaps(stations) { @has_only_real_overlaps(stations) }
  claim if (old self).is_backed_by(stations) { @is_backed_by(stations) }

  airings = sender.frames().map(frame => links.airing(frame, stations))
  prove every airing in airings {
    every other in airing.surely_with { sent_together(stations, sender.callsign, other) }
  }

  for receiver in stations {
    invariant if (old self).has_only_real_overlaps(stations) { @has_only_real_overlaps(stations) }

    if receiver.callsign == sender.callsign { continue }
    @link_to_edit(sender.callsign, receiver.callsign).count_all(airings, receiver)
  }
}

// The links that the logs say something about, in order of sender and then receiver.
pub fn Survey.known_links(self) -> List<Link> {
  var known = @links.filter_map((_, link) => if link.has_evidence() { link } else { none })
  known.sort_by(link => (link.sender, link.receiver))
  known
}

pub spec fn Survey.has_overlap(self, sender: Callsign, other: Callsign) -> Bool {
  any _, link in @links { link.sender == sender and link.together.has(other) }
}

pub fn Survey.link(self, sender: Callsign, receiver: Callsign) -> read Link? {
  @links.get((sender, receiver))
}

pub fn Survey.grade(self, sender: Callsign, receiver: Callsign) -> Grade {
  link = @link(sender, receiver) else return :unknown
  link.grade()
}

// It's one-way only if the other direction was tried and failed, and not if it's just unknown.
pub fn Survey.is_one_way(self, link: Link) -> Bool {
  link.grade().is_heard and @grade(link.receiver, link.sender) is :deaf
}
