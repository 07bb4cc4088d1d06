// Stretches of time, each under a key, which one binary search can look through.
//
// Each entry of a log stands for a window as wide as its own log's clock error, so the entry that's
// nearest to a time needn't be the one that reaches it.
import ./timing { ClockError, Span, Time }

pub data Window<K> { key: K, start: Int, end: Int }

// When something that was logged at `time` may really have happened.
pub fn around<K: Plain>(key: K, time: Time, error: ClockError) -> Window<K> {
  Window { key, start: time - error, end: time + error + 1 }
}

// From the earliest that it may really have started to the latest that it may have ended.
pub fn widest(span: Span, error: ClockError) -> Window<()> {
  Window { key: (), start: span.start - error, end: span.end + error }
}

// The moments after it had surely started, and before it may have ended. There may be none.
pub fn narrowest(span: Span, error: ClockError) -> Window<()> {
  Window { key: (), start: span.start + error + 1, end: span.end - error }
}

pub spec fn Window.encloses<K: Equal>(self, other: Window<K>) -> Bool {
  @key == other.key and @start <= other.start and other.end <= @end
}

pub spec fn Window.meets<K: Equal>(self, other: Window<K>) -> Bool {
  @key == other.key and @start < other.end and other.start < @end
}

// A window that's inside an earlier one is left out, so the ends are in order too.
pub type Windows<K: Ordered + Equal + Plain> { steps: List<Window<K>> }
  claim are_steps(@steps)

spec fn are_steps<K: Ordered + Equal>(steps: [Window<K>]) -> Bool {
  every j in 0..steps.size {
    every i in 0..j {
      (steps[i].key, steps[i].start) <= (steps[j].key, steps[j].start)
        and (steps[i].key, steps[i].end) < (steps[j].key, steps[j].end)
    }
  }
}

pub spec fn Windows.any_meets<K: Ordered + Equal + Plain>(self, other: Window<K>) -> Bool {
  any it in @steps { it.meets(other) }
}

pub spec fn Windows.any_encloses<K: Ordered + Equal + Plain>(self, other: Window<K>) -> Bool {
  any it in @steps { it.encloses(other) }
}

pub fn Windows.new<K: Ordered + Equal + Plain>(take windows: List<Window<K>>) -> Windows<K> {
  claim every other: Window<K> {
    result.any_meets(other) == any it in old windows { it.meets(other) }
  }

  claim every other: Window<K> {
    result.any_encloses(other) == any it in old windows { it.encloses(other) }
  }

  windows.sort_by(it => (it.key, it.start))
  var steps = List<Window<K>>()
  for done, window in windows {
    // The steps stay in order, each is one of the windows, and each window is inside a step.
    invariant are_steps(steps)
    invariant every step in steps { windows[..done].has(step) }
    invariant every i in 0..done {
      any step in steps { step.encloses(windows[i]) }
    }

    if steps.last() is some(last) and last.key == window.key and window.end <= last.end { continue }
    steps.push(window)
  }

  Windows { steps }
}

pub fn Windows.meet<K: Ordered + Equal + Plain>(self, other: Window<K>) -> Bool {
  claim result == @any_meets(other)

  at = @steps.partition_point(it => (it.key, it.end) <= (other.key, other.start))
  @steps.get(at) is some(it) and it.key == other.key and it.start < other.end
}

pub fn Windows.enclose<K: Ordered + Equal + Plain>(self, other: Window<K>) -> Bool {
  claim result == @any_encloses(other)

  at = @steps.partition_point(it => (it.key, it.end) < (other.key, other.end))
  @steps.get(at) is some(it) and it.key == other.key and it.start <= other.start
}

// These are for finding one that's inside another, so it's a window around an earlier one that's
// left out. The starts and the ends are again both in order.
pub type InnerWindows { steps: List<Window<()>> }
  claim every j in 0..@steps.size {
    every i in 0..j {
      @steps[i].start < @steps[j].start and @steps[i].end <= @steps[j].end
    }
  }

pub spec fn InnerWindows.any_is_inside(self, other: Window<()>) -> Bool {
  any it in @steps { other.encloses(it) }
}

pub fn InnerWindows.new(take windows: List<Window<()>>) -> InnerWindows {
  claim every other: Window<()> {
    result.any_is_inside(other) == any it in old windows { other.encloses(it) }
  }

  windows.sort_by_int(it => it.end)
  var steps = List<Window<()>>()
  for done, window in windows {
    invariant every step in steps { windows[..done].has(step) }
    invariant every i in 0..done {
      any step in steps { windows[i].encloses(step) }
    }

    if steps.last() is some(last) and window.start <= last.start { continue }
    steps.push(window)
  }

  InnerWindows { steps }
}

pub fn InnerWindows.has_one_inside(self, other: Window<()>) -> Bool {
  claim result == @any_is_inside(other)

  at = @steps.partition_point(it => it.start < other.start)
  @steps.get(at) is some(it) and it.end <= other.end
}
