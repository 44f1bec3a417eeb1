// Finds where a leg ends because the wind's angle has changed, however slowly.
import ./smoothing { Smoother }
import ./track { Span, Track }
import ./window { window_size }

// This far each way can't reach from upwind, under 60°, to downwind, over 120°.
const max_drift_degrees = 30.0

// The first sample whose breeze has drifted from that of the span's first, or else the span's end.
// The span has no gap.
pub fn drift_end(track: Track, edit smoother: Smoother, span: Span) -> Size {
  claim span.start < result <= span.end

  var first = 0.0
  for start in span.start..span.end by window_size {
    size = min(window_size, span.end - start)
    smoother.advance(track, Span { start, end: start + size })
    angles = smoother.breeze.angles[..size]
    if start == span.start { first = angles[0].abs() }
    if angles.find_where(angle => (angle.abs() - first).abs() > max_drift_degrees) is some(item) {
      return start + item
    }
  }

  span.end
}
