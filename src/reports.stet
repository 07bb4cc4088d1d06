// Words the reports. Each is a list of lines.
import ./clock_checks
import ./collisions { Collision }
import ./helpers { Advice }
import ./links { Link, Tally }
import ./state { State }
import ./survey { Survey }
import ./timing { Span }

// The reports that take a period.
pub type Report = clocks | survey(Kind)

// Those that need a survey.
pub table Kind | command: Str {
  links        | "LINKS"
  weak         | "WEAK"
  one_way      | "ONEWAY"
  collisions   | "COLLISIONS"
  helpers      | "HELPERS"
}

pub fn lines(kind: Kind, survey: Survey) -> List<Text> {
  match kind {
    :links => link_lines(survey, _ => true)
    :weak => link_lines(survey, link => link.grade() is :weak)
    :one_way => link_lines(survey, link => survey.is_one_way(link))
    :collisions => collisions.find(survey).map(it => collision_line(survey, it))
    :helpers => helpers.advise(survey).map(it => advice_line(it))
  }
}

fn link_lines(survey: Survey, is_wanted: fn(Link) -> Bool) -> List<Text> {
  survey.known_links().filter(link => is_wanted(link)).map(link => {
    reverse = survey.grade(link.receiver, link.sender)
    "{link.sender}>{link.receiver} {link.grade().name} reverse={reverse.name} {figures(link)}"
  })
}

fn figures(link: Link) -> Text {
  if link.grade() is :disputed { return "heard={link.receptions} unmatched={link.strays}" }

  "heard={link.receptions} lost_clear={ratio(link.clear)} lost_overlapped={ratio(link.overlapped)}"
}

fn collision_line(survey: Survey, collision: Collision) -> Text {
  (a, b) = (collision.first, collision.second)
  (a_to_b, b_to_a) = (survey.grade(a.station, b.station), survey.grade(b.station, a.station))
  fields: List<Text> = [
    "{a.station}+{b.station} {collisions.cause(a_to_b, b_to_a).name} at={collision.relay}",
    "links={a_to_b.name},{b_to_a.name}",
    "lost_clear={ratio(a.clear)},{ratio(b.clear)}",
    "lost_together={ratio(a.together)},{ratio(b.together)}",
  ]
  fields.join(" ")
}

fn advice_line(advice: Advice) -> Text {
  choices = advice.helpers.map(it => "{it.station}:{(100.0 * it.delivery).to_fixed(0)}%")
  "{advice.sender}>{advice.receiver} {advice.trouble.name} via={list_or_none(choices)}"
}

fn list_or_none(items: [Text]) -> Text {
  if items.is_empty() { "none" } else { items.join(",") }
}

fn ratio(tally: Tally) -> Text { "{tally.missed}/{tally.chances}" }

pub fn stations(state: State) -> List<Text> {
  state.stations().map(station => {
    held = state.holdings(station) else panic("`stations` lists only those that have logs")
    (first, last) = (timing.format(held.span.start), timing.format(held.span.end))
    "{station} logs={held.logs} entries={held.entries} from={first} to={last}"
  })
}

pub fn clocks(state: State, period: Span) -> List<Text> {
  clock_checks.check_all(state, period).map(it => {
    fast: Text = if (it.fasts.min(), it.fasts.max()) is (some(least), some(greatest)) {
      "{least}..{greatest}"
    } else {
      "none"
    }

    others = it.disagrees_with.keys().sorted().map(other => "{other}")
    fields: List<Text> = [
      "{it.station} logs={it.logs} set={it.fasts.size} conflict={it.conflicts}",
      "fast={fast} error={it.largest_error}",
      "disagrees={list_or_none(others)}",
    ]
    fields.join(" ")
  })
}
