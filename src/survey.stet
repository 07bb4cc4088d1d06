// The directed map of who hears whom.
import ./callsigns { Callsign }
import ./links { Grade, Link }
import ./outsiders { Intrusions, Sightings }
import ./stations { Frame, hears_from, Station }
import ./used_logs { UsedLog }

type Route = (Callsign, Callsign)  // A sender and a receiver.

pub type Survey {
  pub readonly members: List<Callsign>,  // The stations that have logs, in order.
  // There's a link each way between any two members, and one from each other station to the
  // members that heard it.
  links: Map<Route, Link>,
}

pub spec fn has_logged(stations: [Station], sender: Callsign, receiver: Callsign) -> Bool {
  any station in stations { station.callsign == receiver and station.has_logged(sender) }
}

// Whether each of the two logged a transmission, and no clock error could have kept those apart.
pub spec fn sent_together(stations: [Station], one: Callsign, other: Callsign) -> Bool {
  any frame: Frame {
    (any it in stations { it.callsign == one and it.has_sent(frame) })
      and (any it in stations { it.callsign == other and it.surely_sent_during(frame) })
  }
}

pub spec fn Survey.has_only_real_overlaps(self, stations: [Station]) -> Bool {
  every key, link in @links {
    link.sender == key.0
      and every other, _ in link.together { sent_together(stations, key.0, other) }
  }
}

// Whether each link is kept under its own sender and receiver.
pub spec fn Survey.is_in_place(self) -> Bool {
  every key, link in @links { link.sender == key.0 and link.receiver == key.1 }
}

spec fn Survey.has_receptions(self, key: Route) -> Bool {
  @links.get(key) is some(link) and link.receptions > 0
}

// Whether the link from one station to another counts the first's frames by the second's logs.
pub spec fn Survey.measures(self, sender: Station, receiver: Station, stations: [Station]) -> Bool {
  @links.get((sender.callsign, receiver.callsign)) is some(link)
    and link.counts(sender.frames(), receiver, stations)
}

// Whether frames are counted only from one of `senders` to another station.
pub spec fn Survey.counts_only(self, senders: [Station], stations: [Station]) -> Bool {
  every key, link in @links {
    link.counts_nothing()
      or (key.0 != key.1
        and (any it in senders { it.callsign == key.0 })
        and (any it in stations { it.callsign == key.1 }))
  }
}

pub fn Survey.new(stations: [Station]) -> Survey {
  require links.are_distinct(stations)
  claim result.has_only_real_overlaps(stations) and result.is_in_place()

  // Hearing a station never implies being heard by it: only a receiver's own logs say that it
  // hears.
  claim every sender: Callsign {
    every receiver: Callsign {
      result.grade(sender, receiver).is_heard == has_logged(stations, sender, receiver)
    }
  }

  // Every miss is charged by the logs of that link's own receiver.
  claim result.counts_only(stations, stations)
  claim every sender in stations {
    every receiver in stations {
      sender.callsign == receiver.callsign or result.measures(sender, receiver, stations)
    }
  }

  var survey = Survey { members: stations.map(it => it.callsign).sorted(), links: Map() }
  survey.count_receptions(stations)
  sightings = Sightings(stations)
  for done, sender in stations {
    invariant survey.has_only_real_overlaps(stations) and survey.is_in_place()
    invariant every key: Route {
      survey.has_receptions(key) == has_logged(stations, key.0, key.1)
    }

    invariant survey.counts_only(stations[..done], stations)
    invariant every i in 0..done {
      every receiver in stations {
        stations[i].callsign == receiver.callsign
          or survey.measures(stations[i], receiver, stations)
      }
    }

    survey.count_frames(sender, stations, sightings)
  }

  survey
}

fn Survey.link_to_edit(edit self, sender: Callsign, receiver: Callsign) -> edit Link {
  @links.get_or_insert((sender, receiver), Link { sender, receiver })
}

fn Survey.count_receptions(edit self, stations: [Station]) {
  proved require @links.is_empty()
  claim @is_in_place() and @counts_only([], stations)
  claim every key: Route { @has_receptions(key) == has_logged(stations, key.0, key.1) }

  positions = Map.of_pairs(List.filled_by(stations.size, i => (stations[i].callsign, i)))
  for receiver in stations {
    spec earlier = self
    for logs_done, log in receiver.logbook.logs {
      invariant every key: Route {
        @has_receptions(key)
          == (earlier.has_receptions(key)
            or (key.1 == receiver.callsign and any i in 0..logs_done {
              hears_from(receiver.logbook.logs[i], key.0, receiver.period)
            }))
      }

      @count_log(log, receiver, stations, positions)
    }
  }
}

// `positions` says where each station is in `stations`.
fn Survey.count_log(
  edit self,
  log: UsedLog,
  receiver: Station,
  stations: [Station],
  positions: Map<Callsign, Int>,
) {
  proved require @is_in_place() and @counts_only([], stations)
  claim @is_in_place() and @counts_only([], stations)
  claim every key: Route {
    @has_receptions(key)
      == ((old self).has_receptions(key)
        or (key.1 == receiver.callsign and hears_from(log, key.0, receiver.period)))
  }

  for done, reception in log.heard {
    invariant @is_in_place() and @counts_only([], stations)
    invariant every key: Route {
      @has_receptions(key)
        == ((old self).has_receptions(key)
          or (key.1 == receiver.callsign and any i in 0..done {
            log.heard[i].sender == key.0 and receiver.period.has(log.heard[i].at)
          }))
    }

    if not receiver.period.has(reception.at) { continue }
    edit link = @link_to_edit(reception.sender, receiver.callsign)
    link.receptions += 1
    position = positions.get(reception.sender) else continue
    is_confirmed = stations[position].confirms(reception, log.clock_error) else continue
    if is_confirmed { link.matched += 1 } else { link.strays += 1 }
  }
}

spec fn Survey.adds_frames_to(self, before: Survey, sender: Station, receivers: [Station]) -> Bool {
  every key: Route {
    if key.0 == sender.callsign
        and key.1 != key.0
        and any it in receivers { it.callsign == key.1 } {
      @has_receptions(key) == before.has_receptions(key)
    } else {
      identical(@links.get(key), before.links.get(key))
    }
  }
}

fn Survey.count_frames(edit self, sender: Station, stations: [Station], sightings: Sightings) {
  proved require sightings.are_from(stations)
  proved require links.are_distinct(stations), any it in stations { identical(it, sender) }
  proved require @is_in_place(), @has_only_real_overlaps(stations)
  proved require every key, link in @links { key.0 != sender.callsign or link.counts_nothing() }
  claim @is_in_place() and @has_only_real_overlaps(stations)
  claim @adds_frames_to(old self, sender, stations)
  claim every receiver in stations {
    receiver.callsign == sender.callsign or @measures(sender, receiver, stations)
  }

  frames = sender.frames()
  airings = frames.map(frame => links.airing(frame, stations))
  sighted = sightings.inside(frames)
  prove airings.map(it => it.frame) == frames
  prove every airing in airings {
    sender.has_sent(airing.frame) and airing.is_true_of(stations)
  }

  prove every airing in airings {
    every sure in airing.surely_with { sent_together(stations, sender.callsign, sure.0) }
  }

  for done, receiver in stations {
    invariant @is_in_place() and @has_only_real_overlaps(stations)
    invariant @adds_frames_to(old self, sender, stations[..done])
    invariant every i in 0..done {
      stations[i].callsign == sender.callsign or @measures(sender, stations[i], stations)
    }

    if receiver.callsign == sender.callsign { continue }
    intrusions = Intrusions(sighted, sender.callsign, receiver)
    @link_to_edit(sender.callsign, receiver.callsign)
      .count_all(airings, receiver, intrusions, proof_only(stations))
  }
}

// The links that the logs say something about, in order of sender and then receiver.
pub fn Survey.known_links(self) -> List<Link> {
  claim if @is_in_place() {
    every link in result {
      @link(link.sender, link.receiver) is some(it) and identical(it, link)
    }
  }

  var known = @links.filter_map((_, link) => if link.has_evidence() { link } else { none })
  known.sort_by(link => (link.sender, link.receiver))
  known
}

pub spec fn Survey.has_overlap(self, sender: Callsign, other: Callsign) -> Bool {
  any _, link in @links { link.sender == sender and link.together.has(other) }
}

pub fn Survey.link(self, sender: Callsign, receiver: Callsign) -> read Link? {
  @links.get((sender, receiver))
}

pub fn Survey.grade(self, sender: Callsign, receiver: Callsign) -> Grade {
  link = @link(sender, receiver) else return :unknown
  link.grade()
}

// It's one-way only if the other direction was tried and failed, and not if it's just unknown.
pub fn Survey.is_one_way(self, link: Link) -> Bool {
  link.grade().is_heard and @grade(link.receiver, link.sender) is :deaf
}
