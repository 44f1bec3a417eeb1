// Finds the sailing that's so plainly fit for a leg that it needn't be averaged and judged a sample
// at a time, which is most of it. From the mean and the variance of each row of samples, this
// bounds every average nearby, and it vouches for a sample only if all that's in those bounds is
// judged alike. So it saves work, but never changes an answer.
import masks
import ./drift { Sweep }
import ./fast_trig
import ./judge { dead_run_degrees, max_lean, max_swerve_degrees, min_boat_speed, min_wind_speed }
import ./rows { lanes }
import ./smoothing { reach_ms }
import ./stretch { Tack }
import ./track { Span, Track }
import ./wind { Rig, Wind }
import ./window { Window }

// Samples that are all fit for a leg, with the wind on one side, or on neither if `tack` is none.
// The same is true of the sample before them.
pub data Vouched { span: Span, tack: Tack?, sweep: Sweep }

// The spans lie from `start` up to `end`, and each ends before the next starts.
pub spec fn are_apart(found: [Vouched], start: Int, end: Int) -> Bool {
  (every each in found { start <= each.span.start and each.span.end <= end })
    and every later in 0..found.size {
      every earlier in 0..later { found[earlier].span.end <= found[later].span.start }
    }
}

// With fewer samples in an average than this, the bounds are too loose to be worth finding.
const max_mean_step_ms = 250
const rows_per_group = 2

// A row's mean wind from ahead and from starboard and its mean course, each followed by its
// negative, and then the variances of its wind and its course. So the greatest of each gives every
// bound.
type Figures = [F32; 8]

data Summary { figures: Figures, first_time: F64, last_time: F64 }

// A variance that no bound can survive, for a row that needs a closer look.
const unsettled: F32 = 1e12

// The span has no gap or change of setup. No sample is vouched for that may be nearer the wind than
// `closest_angle`.
pub fn vouched_spans(track: Track, rig: Rig, closest_angle: F64, span: Span) -> List<Vouched> {
  claim are_apart(result, span.start, span.end)

  size = span.end - span.start
  if size < 8 * lanes or track.duration_ms(span) > size * max_mean_step_ms { return [] }
  if track.setup_at(span.start).is_empty() { return [] }

  // Take in enough rows on either side for the averages at the span's ends, where there are some.
  whole = Span { start: track.unbroken_start(span.start), end: track.unbroken_end(span.start) }
  first = track.first_from(whole, track.time_at(span.start) - reach_ms)
  past = track.first_from(whole, track.time_at(span.end - 1) + reach_ms)
  lead = min((span.start - first) / lanes + 3, (span.start - whole.start) / lanes)
  start = span.start - lead * lanes
  count = min((past - start) / lanes + 2, (whole.end - start) / lanes)
  summaries = summarize(track, rig, Span { start, end: start + count * lanes })
  vouch(summaries, start, lead, lead + size / lanes, closest_angle)
}

// The span is whole rows.
fn summarize(track: Track, rig: Rig, span: Span) -> List<Summary> {
  var summaries = List<Summary>(), samples = Window {}, true_wind = Wind {}, course = 0.0
  summaries.reserve_exact((span.end - span.start) / lanes)
  while span.start + summaries.size * lanes < span.end {
    samples.load(track, Span { start: span.start + summaries.size * lanes, end: span.end })
    true_wind.remove_motion(samples, rig, track.upcoming(span.start + summaries.size * lanes))
    add_summaries(samples, true_wind, edit course, edit summaries)
  }

  summaries
}

// `course` follows the first sample of each row. Only its changes matter.
simd fn add_summaries(
  samples: Window,
  true_wind: Wind,
  edit course: F64,
  edit summaries: List<Summary>,
) {
  for row in 0..samples.size / lanes {
    at = row * lanes
    heading = samples.headings[at + 1]
    var aheads = [F32(0); lanes], starboards = [F32(0); lanes], wind_squares = [F32(0); lanes]
    var turns = [F32(0); lanes], turn_squares = [F32(0); lanes]
    for k in 0..lanes { aheads[k] = true_wind.from_ahead[at + k] }
    for k in 0..lanes { starboards[k] = true_wind.from_starboard[at + k] }
    for k in 0..lanes {
      wind_squares[k] = aheads[k] * aheads[k] + starboards[k] * starboards[k]
    }

    for k in 0..lanes {
      turns[k] = shorter_way(samples.headings[at + k + 1] - heading)
    }

    for k in 0..lanes { turn_squares[k] = turns[k] * turns[k] }
    odd = masks.bitmask_x16(
      k => (samples.leans[at + k + 1].abs() > max_lean)
        | (samples.speeds[at + k + 1] < min_boat_speed)
        | (turn_squares[k] > 30.0 * 30.0)
    )

    course = F64(heading) + 360.0 * ((course - F64(heading)) * (1.0 / 360.0)).round_half_even()
    (ahead, starboard, turned) = (mean(aheads), mean(starboards), mean(turns))
    middle = F32(course) + turned

    // The squares are enlarged by more than rounding could have taken from the variances.
    wind_variance = 1.0001 * mean(wind_squares) - ahead * ahead - starboard * starboard
    course_variance = if odd != 0 {
      unsettled
    } else {
      1.0001 * mean(turn_squares) - turned * turned
    }

    summaries.push(Summary {
      figures: [
        ahead,
        -ahead,
        starboard,
        -starboard,
        middle,
        -middle,
        wind_variance,
        course_variance,
      ],
      first_time: samples.times[at + 1],
      last_time: samples.times[at + lanes],
    })
  }
}

inline fn shorter_way(degrees: F32) -> F32 {
  if degrees > 180.0 {
    degrees - 360.0
  } else if degrees < -180.0 {
    degrees + 360.0
  } else {
    degrees
  }
}

inline fn mean(row: [F32; lanes]) -> F32 {
  var eight = [F32(0); 8], four = [F32(0); 4]
  for k in 0..8 { eight[k] = row[k] + row[k + 8] }
  for k in 0..4 { four[k] = eight[k] + eight[k + 4] }
  ((four[0] + four[2]) + (four[1] + four[3])) * (1.0 / F32(lanes))
}

// Considers the rows from `from` up to `to`, a group at a time. Row 0 begins with the sample
// `start`.
simd fn vouch(
  summaries: [Summary],
  start: Size,
  from: Size,
  to: Size,
  closest_angle: F64,
) -> List<Vouched> {
  claim are_apart(result, start + from * lanes, start + to * lanes)

  (close, dead) = (Ray.at(closest_angle), Ray.at(dead_run_degrees))
  var found = List<Vouched>(), first: Size = 0, past: Size = 0
  for row in max(from, 1)..to - rows_per_group + 1 by rows_per_group {
    invariant are_apart(found, start + from * lanes, start + min(row, to) * lanes)

    // The group's averages, and that of the sample before it, lie in the rows from `first` to
    // `past`.
    end = row + rows_per_group
    (earliest, latest) = (summaries[row - 1].last_time, summaries[end - 1].last_time)
    while summaries[first].last_time < earliest - F64(reach_ms) { first += 1 }
    while past < summaries.size and summaries[past].first_time <= latest + F64(reach_ms) {
      past += 1
    }

    if first == 0 or past == summaries.size { continue }

    var most = summaries[first].figures, longest = 0.0
    for each in first..past {
      figures = summaries[each].figures
      for k in 0..8 {
        most[k] = if figures[k] > most[k] { figures[k] } else { most[k] }
      }

      length = summaries[each + 1].first_time - summaries[each].first_time
      longest = if length > longest { length } else { longest }
    }

    // Half of an average covers this many whole rows, or more, besides its own sample.
    longest = max(longest, summaries[first].first_time - summaries[first - 1].first_time)
    fewest = F32(max(F64(lanes) * (F64(reach_ms) / longest - 2.0), 0.0) + 1.0)
    wind = bound(most, fewest) else continue
    tack: Tack? = if dead.beyond(wind) > wind.radius {
      none
    } else if close.beyond(wind) > wind.radius and dead.beyond(wind) < -wind.radius {
      if wind.starboard < 0.0 { :port } else { :starboard }
    } else {
      continue
    }

    span = Span { start: start + row * lanes, end: start + end * lanes }
    if edit found.last() is some(last) and last.span.end == span.start and last.tack == tack {
      last.span = Span { start: last.span.start, end: span.end }
      last.sweep.add(wind.sweep())
    } else {
      found.push(Vouched { span, tack, sweep: wind.sweep() })
    }
  }

  found
}

// Every breeze, as it's seen from the boat's mean course, is within `radius` knots of this one.
data Disk { ahead: F32, starboard: F32, radius: F32 }

// The angles of its two tangents. It doesn't hold a calm.
inline fn Disk.sweep(self) -> Sweep {
  tangent = (@ahead * @ahead + @starboard * @starboard - @radius * @radius).sqrt()
  (middle, spread) = (fast_trig.atan2(@starboard.abs(), @ahead), fast_trig.atan2(@radius, tangent))
  Sweep.between(middle - spread, middle + spread)
}

// Bounds averages that have `fewest` samples or more in each half. Returns none if any of them may
// be swerving or calm.
inline fn bound(most: Figures, fewest: F32) -> Disk? {
  (ahead, starboard) = ((most[0] - most[1]) / 2.0, (most[2] - most[3]) / 2.0)
  (length, width, course_range) = (most[0] + most[1], most[2] + most[3], most[4] + most[5])
  (wind_variance, course_variance) = (most[6], most[7])

  // An average lies among its rows' means, except that the row at each end may be cut. The sum of
  // part of a row strays from the row's mean by at most half a row's worth of deviations.
  if not (course_range + 2.0 * F32(lanes) / fewest * course_variance.sqrt()
      < max_swerve_degrees - 0.1) {
    return none
  }

  row_share = F32(lanes) / (2.0 * fewest - 1.0)
  corner = (length * length + width * width).sqrt() / 2.0
  among_means = corner + row_share * wind_variance.sqrt()

  // Each sample's wind is also turned by its heading's difference from the mean course. Those add
  // up to nothing, which leaves only products of the root mean squares of the two scatters.
  cover = 1.0 + 2.0 * row_share
  yaw = (cover * (course_variance + course_range * course_range / 4.0)).sqrt().to_radians()
  scatter = (cover * (wind_variance + corner * corner)).sqrt()
  speed = (ahead * ahead + starboard * starboard).sqrt()
  rounding = 0.001 * (speed + scatter)
  radius = among_means + yaw * scatter + yaw * yaw * speed / 2.0 + rounding
  if speed - radius > min_wind_speed { Disk { ahead, starboard, radius } } else { none }
}

// The winds at one angle off the bow, on either side.
data Ray { sin: F32, cos: F32 }

fn Ray.at(degrees: F64) -> Ray {
  Ray { sin: F32(degrees.to_radians().sin()), cos: F32(degrees.to_radians().cos()) }
}

// How far aft of the ray's line the disk's center is, in knots.
inline fn Ray.beyond(self, wind: Disk) -> F32 { wind.starboard.abs() * @cos - wind.ahead * @sin }
