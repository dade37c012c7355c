// CSV reads all that's between two stray quotes, such as ditto marks, as one cell, which would lose
// the flows in it. This guesses when that has happened, from the commas in a row.
import csv
import ./problems { InvalidFlows }

// Only these can have ended a row of CSV, so Unicode's other line breaks don't count here.
const line_ends = ascii_set("\r\n")

pub fn refuse_joined_rows(rows: csv.Reader, header_size: Size) {
  if not rows.row.any(cell => has_line_end(cell)) { return }

  commas = header_size - 1
  if rows.row.any(cell => could_hold_a_row(cell, commas)) or could_be_rows(rows.row, commas) {
    fail InvalidFlows { line: rows.line, problem: :joined_rows }
  }
}

fn has_line_end(cell: Str) -> Bool { cell.find_in(line_ends) is not none }

// One comma that ends a line is taken for punctuation.
fn could_hold_a_row(cell: Str, commas: Int) -> Bool {
  punctuation = if cell.contains(",\n") or cell.contains(",\r") { 1 } else { 0 }
  has_line_end(cell) and cell.count(",") - punctuation >= commas
}

// Several stray quotes can share a lost row's commas out among cells, so this looks at whole lines.
fn could_be_rows(row: [Text], commas: Int) -> Bool {
  typed = row.join(",")
  lines = typed.split_in(line_ends).filter(line => not line.is_blank())
  lines.size > 1 and lines.all(line => line.count(",") >= commas)
}
