// Writes the part of the report that's about one log.
import printf
import unicode
import ./losses { Leg, Score, TurnLoss }
import ./outing { Entry, Outing }
import ./scoring { Scoring }
import ./stretch { Kind }
import ./vane { Vane, min_ms_on_each_tack, min_tacks }
import ./wording { clock, compass, duration, fixed, percent }

const good_percent = 97.0
const fair_percent = 90.0

pub fn legend(scoring: Scoring) -> Text {
  aim = match scoring {
    :speed(_) => "target"
    :made_good(_, _) => "best"
  }

  """
    In [brackets], each mark is a tenth of a leg, from its start to its end:
      . {good_percent}% of {aim} or more   - {fair_percent}% or more   # less   ? no target

    """
}

pub fn text(outing: Outing, scoring: Scoring) -> Text {
  claim result.contains(sample_counts(outing.entries))

  var out = "== {printf.replace_control_chars(outing.name)} ==\n{sample_counts(outing.entries)}\n"
  for warning in outing.warnings { out.add("{warning}\n") }
  out.add("Vane: {vane_verdict(outing.vane)}\n      {vane_evidence(outing.vane)}\n")

  for trial in outing.entries.chunks_by(entry => entry.setup[..]) {
    invariant out.contains(sample_counts(outing.entries))

    setup = if trial[0].setup.is_empty() { "(none)" } else { trial[0].setup[..] }
    out.add("\nSetup: {printf.replace_control_chars(setup)}\n")
    out.add(stretch_table(trial, scoring))
  }

  out
}

spec fn samples_in(entries: [Entry], is_counted: fn(Kind) -> Bool) -> Int {
  entries.sum(entry => if is_counted(entry.kind) { entry.samples } else { 0 })
}

fn sample_counts(entries: [Entry]) -> Text {
  claim result
    == "Samples: {entries.sum(entry => entry.samples)} ("
      + "{samples_in(entries, kind => kind is :leg(_))} in legs, "
      + "{samples_in(entries, kind => kind is :turn(_))} in turns, "
      + "{samples_in(entries, kind => kind is :rejected(_))} rejected)"

  var legs = 0, turns = 0, rejected = 0
  for at, entry in entries {
    invariant legs == samples_in(entries[..at], kind => kind is :leg(_))
    invariant turns == samples_in(entries[..at], kind => kind is :turn(_))
    invariant rejected == samples_in(entries[..at], kind => kind is :rejected(_))
    invariant legs + turns + rejected == entries[..at].sum(each => each.samples)

    match entry.kind {
      :leg(_) => legs += entry.samples
      :turn(_) => turns += entry.samples
      :rejected(_) => rejected += entry.samples
    }
  }

  "Samples: {legs + turns + rejected} ({legs} in legs, {turns} in turns, {rejected} rejected)"
}

fn vane_verdict(vane: Vane) -> Text {
  match vane.verdict {
    :corrected(offset, method) => {
      basis = match method {
        :symmetry => "if the sailor pointed alike on both tacks"
        :steady_wind => "by the steady wind, as the sailor pointed unevenly"
      }

      correction(offset, basis)
    }
    :corrected_as_measured(offset) => correction(offset, "as you measured it")
    :straight_as_measured => "straight, as you measured it."
    :too_little_sailing => "not corrected. That takes {duration(min_ms_on_each_tack)} on each tack."
    :too_few_tacks => "not corrected. That takes {min_tacks} tacks."
    :tacks_disagree => "not corrected. The tacks disagree about it."
  }
}

fn correction(offset: F64, basis: Str) -> Text {
  side = if offset < 0.0 { "port" } else { "starboard" }
  "corrected. It read {fixed(offset.abs(), 1)}° to {side}, {basis}."
}

fn vane_evidence(vane: Vane) -> Text {
  legs = "legs of {duration(vane.port_ms)} on port and {duration(vane.starboard_ms)} on starboard."
  match vane.source {
    :estimated(tacks) => {
      "{tacks.with_noun("close-hauled tack", "close-hauled tacks")}, with steady {legs}"
    }
    :measured => "Steady {legs}"
  }
}

fn stretch_table(entries: [Entry], scoring: Scoring) -> Text {
  match scoring {
    :speed(_) => {
      headings: List<Text> = ["Speed", "Of target", "Lost", "Where"]
      table_with(entries, headings, speed_leg_cells, speed_turn_cells)
    }
    :made_good(_, _) => {
      headings: List<Text> = ["Best", "Made good", "Of best", "By speed", "By angle", "Where"]
      table_with(entries, headings, made_good_leg_cells, made_good_turn_cells)
    }
  }
}

// The headings and a leg's cells are for the columns after Angle. A turn's cells begin at Wind.
fn table_with(
  entries: [Entry],
  headings: List<Text>,
  leg_cells: fn(Leg, Int) -> List<Text>,
  turn_cells: fn(TurnLoss) -> List<Text>,
) -> Text {
  var rows: List<List<Text>> = [["Start", "Time", "Stretch", "Wind", "Angle"]]
  rows[0] += headings
  for entry in entries {
    var row: List<Text> = [clock(entry.time), duration(entry.ms), entry.kind.label()]
    match entry.measure {
      :leg(leg) => row += wind_cells(leg) + leg_cells(leg, entry.ms)
      :turn(loss) => row += turn_cells(loss)
      :unmeasured => {}
    }

    rows.push(row)
  }

  var alignments = List.filled(rows[0].size - 1, unicode.Align.right)
  (alignments[0], alignments[2]) = (:left, :left)
  unicode.format_table(rows, alignments)
}

fn wind_cells(leg: Leg) -> List<Text> {
  ["{fixed(leg.wind.speed, 1)} kn {compass(leg.wind_direction)}", "{fixed(leg.wind.angle, 0)}°"]
}

fn speed_leg_cells(leg: Leg, ms: Int) -> List<Text> {
  [
    "{fixed(leg.speed, 2)} kn",
    percent(leg.card.score.percent()),
    loss_cell(leg.card.score, leg.lost_by_speed),
    place_cell(leg, ms),
  ]
}

fn speed_turn_cells(loss: TurnLoss) -> List<Text> {
  slowing = "{fixed(loss.entry_speed, 1)} kn down to {fixed(loss.lowest_speed, 1)}"
  remark = "{slowing}, cost {fixed(loss.lost_seconds, 1)} s"
  ["", "", "", "", "{fixed(loss.lost_meters, 0)} m", remark]
}

fn made_good_leg_cells(leg: Leg, ms: Int) -> List<Text> {
  if leg.course is :reaching { return ["-", "-", "-", "-", "-", "reaching"] }

  [
    if leg.best_angle is some(angle) { "{fixed(angle, 0)}°" } else { "-" },
    "{fixed(leg.speed, 2)} kn",
    percent(leg.card.score.percent()),
    loss_cell(leg.card.score, leg.lost_by_speed),
    loss_cell(leg.card.score, leg.card.score.lost_meters() - leg.lost_by_speed),
    place_cell(leg, ms),
  ]
}

fn made_good_turn_cells(loss: TurnLoss) -> List<Text> {
  remark = "lost {fixed(loss.lost_meters, 0)} m, cost {fixed(loss.lost_seconds, 1)} s"
  ["", "", "", "", "", "", "", remark]
}

fn loss_cell(score: Score, meters: F64) -> Text {
  if score.ms == 0 { "-" } else { "{fixed(meters, 0)} m" }
}

fn place_cell(leg: Leg, ms: Int) -> Text {
  var place = "[{leg.card.parts.map(mark).join("")}]"
  if leg.card.worst is some(spell)
      and spell.score.percent() is some(worst)
      and worst < good_percent {
    place.add(" worst {percent(worst)} at {clock(spell.time)}")
  }

  if ms - leg.card.score.ms >= 1000 {
    place.add(" ({duration(ms - leg.card.score.ms)} had no target)")
  }

  place
}

fn mark(score: Score) -> Text {
  reached = score.percent() else return "?"
  if reached >= good_percent { "." } else if reached >= fair_percent { "-" } else { "#" }
}
