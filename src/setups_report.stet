// Writes the part of the report that compares the setups.
import printf
import unicode
import ./course { Course }
import ./setups { Comparison, Conditions, Season, Setup, Standings, Strength }
import ./wording { duration, fixed, percent }

pub fn text(comparison: Comparison) -> Text {
  match comparison.totals {
    :overall(season) => speed_text(season, comparison.uncorrected_logs)
    :by_course(standings) => made_good_text(standings, comparison.uncorrected_logs)
  }
}

fn speed_text(season: Season, uncorrected_logs: [Text]) -> Text {
  ranked = season.ranking()
  var out = "== Setups, best first ==\n{overall_table(ranked)}\n"
  if ranked.all(setup => setup.score.ms == 0) {
    return out + "There's nothing to compare: no steady sailing was in a wind that has a target.\n"
  }

  out.add(conditions_table(ranked))
  if caution(uncorrected_logs) is some(line) { out.add("\n{line}") }

  out
}

fn made_good_text(standings: Standings, uncorrected_logs: [Text]) -> Text {
  var sections = List<Text>(), has_score = false
  for (course, title) in [(Course.upwind, "Upwind"), (Course.downwind, "Downwind")] {
    ranked = standings.ranking(course)
    if ranked.is_empty() { continue }
    sections.push("== {title} made good, best first ==\n{made_good_table(ranked, course)}")
    if ranked.any(setup => setup.score.ms > 0) {
      sections.push(conditions_table(ranked))
      has_score = true
    }
  }

  // No reach has a score, so these are in order of first appearance.
  reaches = standings.ranking(:reaching).map(setup => "{setup.name} {duration(setup.leg_ms)}")
  if not reaches.is_empty() {
    sections.push("Left out as reaching: {printf.replace_control_chars(reaches.join(", "))}\n")
  }

  if not has_score {
    sections.push(
      "There's nothing to compare: no upwind or downwind leg was in a wind that has a target.\n"
    )
  } else if caution(uncorrected_logs) is some(line) {
    sections.push(line)
  }

  sections.join("\n")
}

fn caution(uncorrected_logs: [Text]) -> Text? {
  if uncorrected_logs.is_empty() { return none }
  names = printf.replace_control_chars(uncorrected_logs.join(", "))
  "Careful: these scores include logs whose vane wasn't corrected: {names}\n"
}

fn overall_table(ranked: [Setup]) -> Text {
  var rows: List<List<Text>> = [
    [
      "Setup", "Of target", "Port", "Starboard", "Scored", "No target", "Rejected", "Tacks",
      "Each cost",
    ],
  ]
  for setup in ranked {
    rows.push([
      setup.name,
      percent(setup.score.percent()),
      percent(setup.by_tack.get(:port)?.percent()),
      percent(setup.by_tack.get(:starboard)?.percent()),
      duration(setup.score.ms),
      duration(setup.leg_ms - setup.score.ms),
      duration(setup.rejected_ms),
      "{setup.tack_count}",
      each_cost(setup.tack_count, setup.seconds_lost_tacking),
    ])
  }

  table_of_figures(rows)
}

fn made_good_table(ranked: [Setup], course: Course) -> Text {
  turns = if course is :upwind { "Tacks" } else { "Gybes" }
  var rows: List<List<Text>> = [
    [
      "Setup",
      "Of best",
      "Port",
      "Starboard",
      "By speed",
      "By angle",
      "Scored",
      "No target",
      turns,
      "Each cost",
    ],
  ]
  for setup in ranked {
    (count, seconds) = if course is :upwind {
      (setup.tack_count, setup.seconds_lost_tacking)
    } else {
      (setup.gybe_count, setup.seconds_lost_gybing)
    }

    rows.push([
      setup.name,
      percent(setup.score.percent()),
      percent(setup.by_tack.get(:port)?.percent()),
      percent(setup.by_tack.get(:starboard)?.percent()),
      percent(setup.score.percent_of_target(setup.lost_by_speed)),
      percent(setup.score.percent_of_target(setup.score.lost_meters() - setup.lost_by_speed)),
      duration(setup.score.ms),
      duration(setup.leg_ms - setup.score.ms),
      "{count}",
      each_cost(count, seconds),
    ])
  }

  table_of_figures(rows)
}

fn each_cost(turn_count: Int, seconds: F64) -> Text {
  if turn_count == 0 { "-" } else { "{fixed(seconds / F64(turn_count), 1)} s" }
}

fn conditions_table(ranked: [Setup]) -> Text {
  var rows: List<List<Text>> = [["Like for like"]]
  rows[0] += ranked.map(setup => setup.name)
  for course in Course.all {
    for strength in Strength.all {
      cells = ranked.map(setup => conditions_cell(setup, Conditions { course, strength }))
      if cells.all(cell => cell is none) { continue }
      label: List<Text> = ["{course.name}, {strength.label}"]
      rows.push(label + cells.map(cell => cell else "-"))
    }
  }

  table_of_figures(rows)
}

fn conditions_cell(setup: Setup, conditions: Conditions) -> Text? {
  score = try setup.by_conditions.get(conditions)
  "{percent(try score.percent())} in {duration(score.ms)}"
}

// The first column has labels, and the rest have figures.
fn table_of_figures(rows: [List<Text>]) -> Text {
  var alignments = List.filled(rows[0].size, unicode.Align.right)
  alignments[0] = :left
  unicode.format_table(rows, alignments)
}
