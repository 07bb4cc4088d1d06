// The directed map of who hears whom.
import ./callsigns { Callsign }
import ./links { Grade, Link }
import ./stations { Station }

pub type Survey {
  // Each key is a sender and a receiver. There's a link each way between any two members, and one
  // from each other station to the members that heard it.
  links: Map<(Callsign, Callsign), Link>,
}

pub fn Survey.new(stations: [Station]) -> Survey {
  var all_links = Map<(Callsign, Callsign), Link>()
  for receiver in stations {
    for sender, receptions in receiver.reception_counts {
      all_links[(sender, receiver.callsign)] = Link {
        sender,
        receiver: receiver.callsign,
        receptions,
      }
    }
  }

  for sender in stations {
    airings = sender.frames().map(frame => links.airing(frame, stations))
    for receiver in stations {
      if receiver.callsign == sender.callsign { continue }
      unheard = Link { sender: sender.callsign, receiver: receiver.callsign }
      edit link = all_links.get_or_insert((sender.callsign, receiver.callsign), unheard)
      for airing in airings { link.count(airing, receiver) }
    }
  }

  Survey { links: all_links }
}

// The links that the logs say something about, in order of sender and then receiver.
pub fn Survey.known_links(self) -> List<Link> {
  var known = @links.filter_map((_, link) => if link.has_evidence() { link } else { none })
  known.sort_by(link => (link.sender, link.receiver))
  known
}

pub fn Survey.grade(self, sender: Callsign, receiver: Callsign) -> Grade {
  link = @links.get((sender, receiver)) else return :unknown
  link.grade()
}

// It's one-way only if the other direction was tried and failed, and not if it's just unknown.
pub fn Survey.is_one_way(self, link: Link) -> Bool {
  link.grade().is_heard and @grade(link.receiver, link.sender) is :deaf
}
