// Finds the columns in a log's header, and the reading in a row's cells.
import ./samples { Reading }

// No unit needs more, and the fit's products of fourth powers stay finite.
const max_field = 1e30

pub table Column | limit: F64 | range: Str {
  x              | max_field  | "-1e30 to 1e30"
  y              | max_field  | "-1e30 to 1e30"
  z              | max_field  | "-1e30 to 1e30"
  pitch          | 90.0       | "-90 to 90"
  roll           | 180.0      | "-180 to 180"
}

pub data BadRow { message: Text }

// Where each Column is in a row, and how many cells a row has.
pub data Layout { positions: [Size; 5], width: Size }

pub fn Layout.of(header: [Text]) -> Layout {
  names = header.map(cell => cell.trim().lower_ascii())
  var positions: [Size; 5] = [0; 5]
  for column in Column.all {
    positions[Int(column)] = names.find_where(name => name == column.name) else fail BadRow {
      message: "the header has no {column.name} column. It needs x, y, z, pitch and roll",
    }

    if names.count(name => name == column.name) > 1 {
      fail BadRow { message: "the header has more than one {column.name} column" }
    }
  }

  Layout { positions, width: names.size }
}

pub fn Layout.column_at(self, position: Int) -> Column? {
  Column.all[try @positions.find_where(at => at == position)]
}

pub fn Layout.reading(self, cells: [Text]) -> Reading {
  if cells.size != @width {
    fail BadRow { message: "expected {@width} cells, but found {cells.size}" }
  }

  Reading {
    x: @number(cells, :x),
    y: @number(cells, :y),
    z: @number(cells, :z),
    pitch: @number(cells, :pitch),
    roll: @number(cells, :roll),
  }
}

fn Layout.number(self, cells: [Text], column: Column) -> F64 {
  cell = cells[@positions[Int(column)]]
  if cell.trim().to_float() is some(number) and number.abs() <= column.limit { return number }
  fail BadRow { message: "{column.name} must be a number from {column.range}" }
}
