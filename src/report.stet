// What the commands tell the user.
import ./ies { Fixture }
import ./light
import ./peak { Direction, peak_candelas, peak_direction }
import ./units { Degrees, plain }
import ./widths { Edge }

data Row { label: Text, value: Text }

const label_width = 21

pub fn describe(fixture: Fixture) -> Text { format(facts(fixture)) }

// Shows each fact that changed as "before -> after".
pub fn compare(before: Fixture, after: Fixture, bytes_before: Size, bytes_after: Size) -> Text {
  var rows = facts(before) + [Row { label: "bytes", value: "{bytes_before}" }]
  for at, row in facts(after) + [Row { label: "bytes", value: "{bytes_after}" }] {
    if row.value != rows[at].value { rows[at].value.add(" -> {row.value}") }
  }

  format(rows)
}

fn facts(fixture: Fixture) -> List<Row> {
  grid = fixture.grid
  var rows: List<Row> = [
    Row { label: "symmetry", value: grid.symmetry.description },
    Row { label: "vertical angles", value: "{grid.vertical.size}" },
    Row { label: "horizontal angles", value: "{grid.horizontal.size}" },
    Row { label: "brightness values", value: "{grid.value_count()}" },
    Row { label: "peak", value: "{peak_candelas(fixture).to_fixed(1)} cd" },
    direction_row(peak_direction(grid)),
    Row { label: "total light", value: "{light.lumens(fixture).to_fixed(1)} lm" },
  ]
  for edge in Edge.all {
    for cut in [widths.along, widths.across] {
      planes = "{plain(cut.front)}-{plain(cut.back())}"
      rows.push(width_row(edge, planes, widths.width(grid, cut, edge)))
    }

    rows.push(width_row(edge, "at peak", widths.width_at_peak(grid, edge)))
  }

  rows
}

fn direction_row(direction: Direction?) -> Row {
  Row {
    label: "peak direction",
    value: if direction is some(angles) {
      "{plain(angles.horizontal)} horizontal, {plain(angles.vertical)} vertical"
    } else {
      "dark"
    },
  }
}

fn width_row(edge: Edge, place: Str, width: Degrees?) -> Row {
  Row {
    label: "{edge.name} width {place}",
    value: if width is some(degrees) { "{F64(degrees).to_fixed(1)} deg" } else { "dark" },
  }
}

fn format(rows: [Row]) -> Text {
  rows.map(row => "  {row.label.pad_end(label_width)}{row.value}").join("\n")
}
