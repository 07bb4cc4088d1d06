// Words the reports. Each is a list of lines.
import ./state { State }
import ./timing

pub fn stations(state: State) -> List<Text> {
  state.stations().map(station => {
    held = state.holdings(station) else panic("`stations` lists only those that have logs")
    (first, last) = (timing.format(held.span.start), timing.format(held.span.end))
    "{station} logs={held.logs} entries={held.entries} from={first} to={last}"
  })
}
