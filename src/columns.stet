// The columns that a list of flows needs, and how its header names them.
import csv
import ./problems { InvalidFlows }

// Each is spelled as it is in the header.
pub type Column = name | start | target | heat_per_degree

// How many cells a row has, and where each Column is among them.
pub type Columns { pub readonly count: Size, places: [Size; 4] }
  where every place in places { place < count }

pub fn Columns.cell(self, row: [Text], column: Column) -> Str {
  require row.size == @count

  row[@places[Int(column)]].trim()
}

pub fn find_columns(header: [Text], line: Size) -> Columns {
  var places: [Size; 4] = [0; 4]
  for at, column in Column.all { places[at] = find_column(header, column, line) }
  Columns { count: header.size, places }
}

fn find_column(header: [Text], column: Column, line: Size) -> Size {
  if header.count(cell => names_column(cell, column)) > 1 {
    fail csv.ParseError { line, kind: :duplicate_column }
  }

  header.find_where(cell => names_column(cell, column))
    else fail InvalidFlows { line: none, problem: :missing_column }
}

// This is what makes a file a list of flows, even one that has mistakes in it, such as a column
// that's named twice.
pub fn names_every_column(header: [Text]) -> Bool {
  Column.all.all(column => header.any(cell => names_column(cell, column)))
}

fn names_column(cell: Str, column: Column) -> Bool { cell.trim().equals_no_case_ascii(column.name) }
