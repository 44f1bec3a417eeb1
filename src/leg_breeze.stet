// The averaged wind at each sample of a whole leg.
import ./rows
import ./smoothing { Smoother }
import ./track { Span, Track }
import ./window { window_size }

// These are a Breeze's columns. The last item of each is repeated to fill out a row.
pub data LegBreeze { speeds: List<F64>, angles: List<F64>, directions: List<F32> }

pub fn breeze_along(track: Track, edit smoother: Smoother, span: Span) -> LegBreeze {
  padded = rows.row_count(span.end - span.start) * rows.lanes
  var speeds = List<F64>(), angles = List<F64>(), directions = List<F32>()
  speeds.reserve_exact(padded)
  angles.reserve_exact(padded)
  directions.reserve_exact(padded)
  for start in span.start..span.end by window_size {
    size = min(window_size, span.end - start)
    smoother.advance(track, Span { start, end: start + size })
    speeds.extend(smoother.breeze.speeds[..size])
    angles.extend(smoother.breeze.angles[..size])
    directions.extend(smoother.breeze.directions[..size])
  }

  speeds.grow_to(padded, speeds[speeds.size - 1])
  angles.grow_to(padded, angles[angles.size - 1])
  directions.grow_to(padded, directions[directions.size - 1])
  LegBreeze { speeds, angles, directions }
}
