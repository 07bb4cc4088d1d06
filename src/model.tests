// A plain model of the reports. It follows the words of README.md and NOTES.md, scans every entry
// of the logs as they were sent, and calls none of the code that it checks.
import ./callsigns { Callsign }
import ./links { Tally }
import ./timing { Span }
import ./worlds { Member }

pub data Model { members: List<Member>, period: Span }

pub fn Model.receptions(self, sender: Callsign, receiver: Member) -> Int {
  receiver.logs.sum(log => {
    log.heard.count(it => it.sender == sender and @period.start <= it.at < @period.end)
  })
}

fn sends_with(member: Member, span: Span, error: Int, sign: Int) -> Bool {
  member.logs.any(log => log.sent.any(it => {
    slack = sign * (error + log.clock_error)
    it.span.start < span.end + slack and span.start - slack < it.span.end
  }))
}

fn surely_holds(span: Span, first: Int, last: Int, slack: Int) -> Bool {
  span.start <= first - slack and last + slack < span.end
}

// For each frame that had a chance: whether it was missed, and who surely or maybe overlapped it.
pub data Chance { was_missed: Bool, surely: List<Callsign>, maybe: List<Callsign> }

pub fn Model.chances(self, sender: Member, receiver: Member) -> List<Chance> {
  rivals = @members.filter(it => {
    it.callsign != sender.callsign and @receptions(it.callsign, receiver) > 0
  })

  all_sent = sender.logs.flat_map(log => log.sent.map(it => (it.span, it.frame, log.clock_error)))
  var found = List<Chance>()
  for (span, frame, error) in all_sent {
    for log in receiver.logs {
      slack = error + log.clock_error
      if not surely_holds(log.span, span.start, span.end, slack) { continue }
      if not surely_holds(@period, span.start, span.end, slack) { continue }
      if sends_with(receiver, span, error, 1) { continue }
      if all_sent.count(it => it.1 == frame and (it.0.end - span.end).abs() <= 2 * slack) > 1 {
        continue
      }

      found.push(Chance {
        was_missed: not log.heard.any(it => {
          it.sender == sender.callsign and it.frame == frame and (it.at - span.end).abs() <= slack
        }),
        surely: rivals.filter_map(it => if sends_with(it, span, error, -1) {
          it.callsign
        } else {
          none
        }),
        maybe: rivals.filter_map(it => if sends_with(it, span, error, 1) {
          it.callsign
        } else {
          none
        }),
      })
    }
  }

  found
}

pub fn tally(found: [Chance]) -> Tally {
  Tally { chances: found.size, missed: found.count(it => it.was_missed) }
}
