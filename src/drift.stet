// Finds where a leg ends because the wind's angle has changed, however slowly.
import ./smoothing { Smoother }
import ./track { Span, Track }
import ./window { window_size }

// This far each way can't reach from upwind, under 60°, to downwind, over 120°.
const max_drift_degrees = 30.0

// Whole degrees off the bow, on either side, that some samples' breezes all lie between.
pub data Sweep { least: u8 = 180, most: u8 = 0 }

pub inline fn Sweep.between(least: F64, most: F64) -> Sweep {
  Sweep {
    least: u8(least.floor().to_int_clamped(0, 180)),
    most: u8(most.ceil().to_int_clamped(0, 180)),
  }
}

pub simd fn Sweep.of(angles: [F64]) -> Sweep {
  var least = 180.0, most = 0.0
  for angle in angles {
    least = if angle.abs() < least { angle.abs() } else { least }
    most = if angle.abs() > most { angle.abs() } else { most }
  }

  Sweep.between(least, most)
}

pub inline fn Sweep.add(edit self, other: Sweep) {
  (@least, @most) = (min(@least, other.least), max(@most, other.most))
}

// Most legs' sweeps are too narrow for it, so their wind needn't be averaged again. That leaves a
// degree to spare, which is far more than rounding can take.
pub fn Sweep.allows_drift(self) -> Bool { F64(@most) - F64(@least) >= max_drift_degrees }

// The first sample whose breeze has drifted from that of the span's first, or else the span's end.
// The span has no gap.
pub fn drift_end(track: Track, edit smoother: Smoother, span: Span) -> Size {
  claim span.start < result <= span.end

  var first = 0.0
  for start in span.start..span.end by window_size {
    size = min(window_size, span.end - start)
    smoother.advance(track, Span { start, end: start + size })
    angles = smoother.breeze.angles[..size]
    if start == span.start { first = angles[0].abs() }
    if angles.find_where(angle => (angle.abs() - first).abs() > max_drift_degrees) is some(item) {
      return start + item
    }
  }

  span.end
}
