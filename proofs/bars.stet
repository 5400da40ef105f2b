// The terms that the claims about bars use.

part of brokenaxis

pub spec fn nearest_in(stretch: Stretch, value: F64) -> F64 {
  min(max(value, stretch.low), stretch.high)
}

// Whether the end of a piece is where its edge says, for a bar that goes on toward a value.
pub spec fn Axis.is_true_end(self, end: BarEnd, toward: F64) -> Bool {
  match end.edge {
    :tip => end.value == toward and @position_of(toward) == end.position
    :clipped => (toward < @low() and end.value == @low() and end.position == 0.0)
      or (toward > @high() and end.value == @high() and end.position == @length)
    :cut => any at in 1..@stretches.size {
      (below, above) = (@stretches[at - 1], @stretches[at])
      (toward > below.high and end.value == below.high and end.position == below.end)
        or (toward < above.low and end.value == above.low and end.position == above.start)
    }
  }
}

// Whether a bar that goes on toward a value could have an end at a position, with that edge.
pub spec fn Axis.stops_at(self, position: F64, edge: Edge, toward: F64) -> Bool {
  any value: F64 { @is_true_end(BarEnd { value, position, edge }, toward) }
}

// Whether two ends are on the two sides of one marker, and say so.
pub spec fn Axis.is_cut_between(self, below: BarEnd, above: BarEnd) -> Bool {
  below.edge is :cut and above.edge is :cut and any at in 1..@stretches.size {
    below.position == @stretches[at - 1].end and above.position == @stretches[at].start
  }
}
