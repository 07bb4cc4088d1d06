// Finds the frames that members heard from a station while no log of its own says what it was
// doing. Such a station is an outsider at that time, even if it's a member whose log hasn't come
// yet.
import ./stations { Frame }

// Whether something that was logged at `at` surely ended during the frame.
pub spec fn ends_during(at: Int, error: Int, frame: Frame) -> Bool {
  at - frame.span.start > error + frame.clock_error
    and frame.span.end - at > error + frame.clock_error
}
