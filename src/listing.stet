// Lists candidates as a table. A row stands for every combination of the choices in its cells, so
// thousands of candidates that are much alike can share one.
import unicode
import ./family { Group }

const headings: List<Text> = [
  "base", "digits", "guard", "rounding", "product-rounding", "quotient-rounding", "key-rounding",
  "underflow", "min-exponent", "display-rounding",
]

type Row = List<Text>

fn row_of(group: Group) -> Row {
  unit = group.top.arithmetic
  [
    "{unit.base}",
    "{unit.digits}",
    unit.guard.word,
    unit.rounding.word,
    unit.product_rounding.text(),
    unit.quotient_rounding.word,
    unit.key_rounding.word,
    "{unit.underflow.name}",
    if group.size() == 1 { "{group.lowest}" } else { "{group.lowest}..{group.highest()}" },
    if group.top.hides_digits() { group.top.display.shortening.rounding.word } else { "any" },
  ]
}

// Joins the rows that differ only in this column.
fn merge(rows: [Row], column: Int) -> List<Row> {
  var choices = Map<Row, List<Text>>()
  for row in rows {
    var others = copy row
    cell = replace(edit others[column], "")
    choices.get_or_insert(others, []).push(cell)
  }

  choices.map((others, cells) => {
    var row = copy others
    row[column] = cells.join(",")
    row
  })
}

pub fn format(groups: [Group]) -> Text {
  var rows = groups.map(row_of)
  for column in reverse 0..headings.size { rows = merge(rows, column) }
  rows.insert(0, headings)
  unicode.format_table(rows, [])
}
