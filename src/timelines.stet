// Spans that may overlap each other, and a quick way to list those that overlap another.
import ./timing { Span }

pub data Stretch { span: Span, index: Size }

// A span that's inside another goes in a later layer, so each layer's starts and ends are both in
// order, and can be searched. There's one layer, unless one log's frames are inside another's.
pub type Timeline { layers: List<List<Stretch>> }
  claim every layer in @layers { layer.size > 0 and is_in_order(layer) }
  claim every j in 0..@layers.size {
    every i in 0..j { is_inside(@layers[j], @layers[i]) }
  }

spec fn is_inside(inner: [Stretch], outer: [Stretch]) -> Bool {
  (every it in inner {
    any other in outer { other.span.encloses(it.span) }
  })
    and inner.last() is some(a)
    and outer.last() is some(b)
    and a.span.end < b.span.end
}

spec fn is_in_order(layer: [Stretch]) -> Bool {
  every j in 0..layer.size {
    every i in 0..j {
      layer[i].span.start <= layer[j].span.start and layer[i].span.end <= layer[j].span.end
    }
  }
}

pub spec fn Timeline.has(self, stretch: Stretch) -> Bool {
  any layer in @layers { layer.has(stretch) }
}

pub fn Timeline.new(take stretches: List<Stretch>) -> Timeline {
  claim every it: Stretch { result.has(it) == (old stretches).has(it) }

  stretches.sort_by(it => (it.span.start, it.span.end))
  var timeline = Timeline { layers: [] }
  for done, stretch in stretches {
    invariant every it: Stretch { timeline.has(it) == stretches[..done].has(it) }

    timeline.add(stretch)
  }

  timeline
}

fn Timeline.add(edit self, stretch: Stretch) {
  proved require every it: Stretch { not @has(it) or it.span.start <= stretch.span.start }
  claim every it: Stretch { @has(it) == (it == stretch or (old self).has(it)) }

  at = @layers.partition_point(layer => stretch.span.end < layer[layer.size - 1].span.end)
  if at < @layers.size { @layers[at].push(stretch) } else { @layers.push([stretch]) }
}

pub fn Timeline.overlapping(self, span: Span) -> List<Stretch> {
  claim every it: Stretch { result.has(it) == (@has(it) and it.span.overlaps(span)) }

  var found = List<Stretch>()
  for layer in @layers {
    first = layer.partition_point(it => it.span.end <= span.start)
    end = layer.partition_point(it => it.span.start < span.end)
    if first == end { break }  // The later layers are inside this one.
    found.extend(layer[first..end])
  }

  found
}
