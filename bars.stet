// Splits bars at an axis's breaks.

part of brokenaxis

// Why a piece stops where it does.
// - `:tip`: the bar or line itself ends here.
// - `:cut`: it goes on into a break.
// - `:clipped`: it goes on past the end of the axis.
pub type Edge = tip | cut | clipped

pub data BarEnd { value: F64, position: F64, edge: Edge }

// The part of a bar that's in one stretch. It points the same way as the bar.
pub data BarPiece { from: BarEnd, to: BarEnd }

// Returns a piece for each stretch that the bar touches, in order from `from` to `to`. Either of
// those may be the lower, and either may be hidden or off the axis.
pub fn Axis.split_bar(self, from: F64, to: F64) -> List<BarPiece> fails Problem {
  spec low = min(from, to)
  spec high = max(from, to)

  claim succeeds == (from.is_finite() and to.is_finite())

  // No piece is drawn through a marker, or stands for values that the bar doesn't have.
  claim if succeeds {
    every piece in result {
      @is_kept_between(piece.from.position, piece.to.position)
        and low <= piece.from.value <= high
        and low <= piece.to.value <= high
    }
  }

  // Nothing that the axis shows is left out.
  claim if succeeds {
    every stretch in @stretches {
      if stretch.low <= high and low <= stretch.high {
        any piece in result {
          piece.from.value == nearest_in(stretch, from)
            and piece.to.value == nearest_in(stretch, to)
        }
      }
    }
  }

  // Each piece is drawn as far as its values go, and its edges say why it stops.
  claim if succeeds {
    every piece in result {
      @is_true_end(piece.from, from) and @is_true_end(piece.to, to)
    }
  }

  // An end that the axis shows is a tip, just where position_of puts it.
  claim if succeeds and @position_of(from) is some(position) {
    result.size > 0 and result[0].from == BarEnd { value: from, position, edge: :tip }
  }

  claim if succeeds and @position_of(to) is some(position) {
    result.size > 0 and result[result.size - 1].to == BarEnd { value: to, position, edge: :tip }
  }

  // Each piece is cut at one edge of a marker, and the next goes on from its other edge.
  claim if succeeds {
    every at in 1..result.size {
      if from < to {
        @is_cut_between(result[at - 1].to, result[at].from)
      } else {
        @is_cut_between(result[at].from, result[at - 1].to)
      }
    }
  }

  claim if succeeds and @shows_all(low, high) {
    result.size == 1 and result[0].from.edge is :tip and result[0].to.edge is :tip
  }

  if not (from.is_finite() and to.is_finite()) { fail :bad_end }

  first = stretches_below(@stretches, min(from, to))
  past_last = @stretches.partition_point(stretch => stretch.low <= max(from, to))
  var pieces = List<BarPiece>()
  for at in first..past_last {
    invariant pieces.size == at - first
    invariant every i, piece in pieces {
      identical(piece.from, @end_toward(from, first + i))
        and identical(piece.to, @end_toward(to, first + i))
    }

    pieces.push(BarPiece { from: @end_toward(from, at), to: @end_toward(to, at) })
  }

  if from > to { pieces.reverse() }
  pieces
}

// Returns where a bar that's heading for a value stops, within the stretch at an index.
fn Axis.end_toward(self, value: F64, at: Size) -> BarEnd {
  require at < @stretches.size, value.is_finite()

  claim result.value == nearest_in(@stretches[at], value) and @is_true_end(result, value)
  claim @stretches[at].start <= result.position <= @stretches[at].end

  stretch = @stretches[at]
  if value < stretch.low {
    edge: Edge = if at == 0 { :clipped } else { :cut }
    BarEnd { value: stretch.low, position: stretch.start, edge }
  } else if value > stretch.high {
    edge: Edge = if at == @stretches.size - 1 { :clipped } else { :cut }
    BarEnd { value: stretch.high, position: stretch.end, edge }
  } else {
    BarEnd { value, position: layout.position_in(stretch, value, @shared), edge: :tip }
  }
}
