// The samples of one stretch, for the totals that are taken over it.
import ./fast_trig
import ./rows { lanes, row_count }
import ./track { Instrument, Span, Track }

// The span has no gap.
pub type Excerpt {
  track: read Track,
  pub readonly span: Span,
  pub readonly size: Size,
  pub readonly times: List<F64>,
  // The milliseconds from each sample to the next, which is the weight that it has in any total.
  // It's 0 before a gap, and in a last row's spare lanes.
  pub readonly steps: List<F64>,
  pub readonly ms: F64,
}

pub simd fn Excerpt.new(track: Track, span: Span) -> Excerpt {
  size = span.end - span.start
  ms = F64(track.duration_ms(span))
  var times = List.filled(size + 2 * lanes, 0.0), steps = List.filled(row_count(size) * lanes, 0.0)
  track.unpack_times(span, edit times)
  times[size..].fill(times[0] + ms)
  rows.fill(edit steps, size, at => times[at + 1] - times[at])
  Excerpt { track, span, size, times, steps, ms }
}

// The list is filled out to whole rows.
pub fn Excerpt.readings(self, instrument: Instrument) -> List<F32> {
  var values = List.filled(@size + 2 * lanes, F32(0))
  @track.unpack_readings(instrument, @span, edit values)
  values.truncate(@steps.size)
  values
}

// The mean of `value_at` over an excerpt that lasts some time.
pub inline fn Excerpt.mean(self, value_at: fn(Size) -> F64) -> F64 {
  var total = 0.0
  for at, step in @steps[..@size] { total += value_at(at) * step }
  total / @ms
}

// Three means take little longer than one, since each sum has to wait for its own last addition.
pub inline fn Excerpt.means(self, values_at: fn(Size) -> (F64, F64, F64)) -> (F64, F64, F64) {
  var first = 0.0, second = 0.0, third = 0.0
  for at, step in @steps[..@size] {
    values = values_at(at)
    first += values.0 * step
    second += values.1 * step
    third += values.2 * step
  }

  (first / @ms, second / @ms, third / @ms)
}

// The mean of angles, from -180 to 180. They're added as vectors, so 179 and -179 don't make 0.
pub fn Excerpt.mean_angle(self, degrees_at: fn(Size) -> F64) -> F64 {
  along = @mean(at => degrees_at(at).to_radians().cos())
  across = @mean(at => degrees_at(at).to_radians().sin())
  across.atan2(along).to_degrees()
}

// Estimates `mean_angle` in a vector loop. Returns none for angles that are so scattered that an
// error in their sines and cosines would be magnified.
pub inline fn Excerpt.estimate_angle(self, degrees: [F32]) -> F64? {
  require degrees.size == @steps.size

  var sines = [0.0; lanes], cosines = [0.0; lanes]
  for row in 0..@steps.size / lanes {
    for k in 0..lanes {
      (sin, cos) = fast_trig.sin_cos(degrees[row * lanes + k])
      sines[k] = F64(sin).mul_add(@steps[row * lanes + k], sines[k])
      cosines[k] = F64(cos).mul_add(@steps[row * lanes + k], cosines[k])
    }
  }

  (across, along) = (sines.sum(), cosines.sum())
  if across.hypot(along) > @ms / 2.0 { across.atan2(along).to_degrees() } else { none }
}
