// Writes the part of the report that compares the setups.
import printf
import unicode
import ./course { Course }
import ./setups { Comparison, Conditions, Season, Setup, Standings, Strength }
import ./wording { duration, fixed, percent }

// The columns that a ranking of the setups can have.
table Column | heading: Str {
  setup      | "Setup"
  of_target  | "Of target"
  of_best    | "Of best"
  port       | "Port"
  starboard  | "Starboard"
  by_speed   | "By speed"
  by_angle   | "By angle"
  scored     | "Scored"
  no_target  | "No target"
  rejected   | "Rejected"
  tacks      | "Tacks"
  tack_cost  | "Each cost"
  gybes      | "Gybes"
  gybe_cost  | "Each cost"
}

const speed_columns: List<Column> = [
  :setup,
  :of_target,
  :port,
  :starboard,
  :scored,
  :no_target,
  :rejected,
  :tacks,
  :tack_cost,
]

const ground_columns: List<Column> = [
  :setup,
  :of_best,
  :port,
  :starboard,
  :by_speed,
  :by_angle,
  :scored,
  :no_target,
]

const upwind_columns = ground_columns + [Column.tacks, :tack_cost]
const downwind_columns = ground_columns + [Column.gybes, :gybe_cost]

pub fn text(comparison: Comparison) -> Text {
  match comparison.totals {
    :overall(season) => speed_text(season, comparison.uncorrected_logs)
    :by_course(standings) => made_good_text(standings, comparison.uncorrected_logs)
  }
}

fn speed_text(season: Season, uncorrected_logs: [Text]) -> Text {
  ranked = season.ranking()
  var out = "== Setups, best first ==\n{ranking_table(ranked, speed_columns)}\n"
  if ranked.all(setup => setup.score.ms == 0) {
    return out + "There's nothing to compare: no steady sailing was in a wind that has a target.\n"
  }

  out.add(conditions_table(ranked))
  if caution(uncorrected_logs) is some(line) { out.add("\n{line}") }

  out
}

fn made_good_text(standings: Standings, uncorrected_logs: [Text]) -> Text {
  var sections = List<Text>(), has_score = false
  for (course, title, columns) in [
    (Course.upwind, "Upwind", upwind_columns),
    (Course.downwind, "Downwind", downwind_columns),
  ] {
    ranked = standings.ranking(course)
    if ranked.is_empty() { continue }
    sections.push("== {title} made good, best first ==\n{ranking_table(ranked, columns)}")
    if ranked.any(setup => setup.score.ms > 0) {
      sections.push(conditions_table(ranked))
      has_score = true
    }
  }

  // No reach has a score, so these are in order of first appearance.
  reaches = standings.ranking(:reaching).map(setup => "{setup.name} {duration(setup.leg_ms)}")
  if not reaches.is_empty() {
    sections.push("Left out as reaching: {printf.replace_control_chars(reaches.join(", "))}\n")
  }

  if not has_score {
    sections.push(
      "There's nothing to compare: no upwind or downwind leg was in a wind that has a target.\n"
    )
  } else if caution(uncorrected_logs) is some(line) {
    sections.push(line)
  }

  sections.join("\n")
}

fn caution(uncorrected_logs: [Text]) -> Text? {
  if uncorrected_logs.is_empty() { return none }
  names = printf.replace_control_chars(uncorrected_logs.join(", "))
  "Careful: these scores include logs whose vane wasn't corrected: {names}\n"
}

fn ranking_table(ranked: [Setup], columns: [Column]) -> Text {
  var rows = [columns.map(column => "{column.heading}")].list()
  for setup in ranked { rows.push(columns.map(column => column.cell(setup))) }
  table_of_figures(rows)
}

fn Column.cell(self, setup: Setup) -> Text {
  score = setup.score
  match self {
    :setup => setup.name
    :of_target | :of_best => percent(score.percent())
    :port => percent(setup.by_tack.get(:port)?.percent())
    :starboard => percent(setup.by_tack.get(:starboard)?.percent())
    :by_speed => percent(score.percent_of_target(setup.lost_by_speed))
    :by_angle => percent(score.percent_of_target(score.lost_meters() - setup.lost_by_speed))
    :scored => duration(score.ms)
    :no_target => duration(setup.leg_ms - score.ms)
    :rejected => duration(setup.rejected_ms)
    :tacks => "{setup.tack_count}"
    :tack_cost => each_cost(setup.tack_count, setup.seconds_lost_tacking)
    :gybes => "{setup.gybe_count}"
    :gybe_cost => each_cost(setup.gybe_count, setup.seconds_lost_gybing)
  }
}

fn each_cost(turn_count: Int, seconds: F64) -> Text {
  if turn_count == 0 { "-" } else { "{fixed(seconds / F64(turn_count), 1)} s" }
}

fn conditions_table(ranked: [Setup]) -> Text {
  var rows: List<List<Text>> = [["Like for like"]]
  rows[0] += ranked.map(setup => setup.name)
  for course in Course.all {
    for strength in Strength.all {
      cells = ranked.map(setup => conditions_cell(setup, Conditions { course, strength }))
      if cells.all(cell => cell is none) { continue }
      label: List<Text> = ["{course.name}, {strength.label}"]
      rows.push(label + cells.map(cell => cell else "-"))
    }
  }

  table_of_figures(rows)
}

fn conditions_cell(setup: Setup, conditions: Conditions) -> Text? {
  score = try setup.by_conditions.get(conditions)
  "{percent(try score.percent())} in {duration(score.ms)}"
}

// The first column has labels, and the rest have figures.
fn table_of_figures(rows: [List<Text>]) -> Text {
  var alignments = List.filled(rows[0].size, unicode.Align.right)
  alignments[0] = :left
  unicode.format_table(rows, alignments)
}
