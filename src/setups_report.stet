// Writes the part of the report that compares the setups.
import printf
import unicode
import ./course { Course }
import ./setups { Conditions, Season, Setup, Strength }
import ./wording { duration, fixed, percent }

pub fn text(season: Season) -> Text {
  ranked = season.ranking()
  var out = "== Setups, best first ==\n{overall_table(ranked)}\n"
  if ranked.all(setup => setup.score.ms == 0) {
    return out + "There's nothing to compare: no steady sailing was in a wind that has a target.\n"
  }

  out.add(conditions_table(ranked))
  if not season.uncorrected_logs.is_empty() {
    names = printf.replace_control_chars(season.uncorrected_logs.join(", "))
    out.add("\nCareful: these scores include logs whose vane wasn't corrected: {names}\n")
  }

  out
}

fn overall_table(ranked: [Setup]) -> Text {
  var rows: List<List<Text>> = [
    [
      "Setup", "Of target", "Port", "Starboard", "Scored", "No target", "Rejected", "Tacks",
      "Each cost",
    ],
  ]
  for setup in ranked {
    rows.push([
      setup.name,
      percent(setup.score.percent()),
      percent(setup.by_tack.get(:port)?.percent()),
      percent(setup.by_tack.get(:starboard)?.percent()),
      duration(setup.score.ms),
      duration(setup.leg_ms - setup.score.ms),
      duration(setup.rejected_ms),
      "{setup.tack_count}",
      tack_cost(setup),
    ])
  }

  table_of_figures(rows)
}

fn tack_cost(setup: Setup) -> Text {
  if setup.tack_count == 0 { return "-" }
  "{fixed(setup.seconds_lost_tacking / F64(setup.tack_count), 1)} s"
}

fn conditions_table(ranked: [Setup]) -> Text {
  var rows: List<List<Text>> = [["Like for like"]]
  rows[0] += ranked.map(setup => setup.name)
  for course in Course.all {
    for strength in Strength.all {
      cells = ranked.map(setup => conditions_cell(setup, Conditions { course, strength }))
      if cells.all(cell => cell is none) { continue }
      label: List<Text> = ["{course.name}, {strength.label}"]
      rows.push(label + cells.map(cell => cell else "-"))
    }
  }

  table_of_figures(rows)
}

fn conditions_cell(setup: Setup, conditions: Conditions) -> Text? {
  score = try setup.by_conditions.get(conditions)
  "{percent(try score.percent())} in {duration(score.ms)}"
}

// The first column has labels, and the rest have figures.
fn table_of_figures(rows: [List<Text>]) -> Text {
  var alignments = List.filled(rows[0].size, unicode.Align.right)
  alignments[0] = :left
  unicode.format_table(rows, alignments)
}
