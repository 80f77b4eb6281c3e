// Splits CSV into rows, in such a way that a broken row can't stop or swallow the others.
import csv
import unicode

// The row takes up `line` to `last_line`, counted from 1. If it has a flaw, its cells are only a
// guess.
pub data Row { line: Int, last_line: Int, cells: List<Text>, flaw: csv.ErrorKind? = none }

pub fn Row.is_empty(self) -> Bool { @cells.all(cell => unicode.trim(cell).is_empty()) }

// A stray quote may have made flocks' rows part of a heading.
pub data MultilineHeader {}

pub MultilineHeader is Shown {
  fn text(self) -> LogLine { "the header runs over several lines" }
}

// Returns the first row that isn't empty, or an empty one if there's none. Fails if it's broken, or
// takes more than one line.
pub fn header(text: Str) -> Row {
  strict = without_spaces_around_quotes(text)
  var reader = csv.reader(strict, ',')
  while reader.next() {
    row = Row { line: reader.line, last_line: reader.line, cells: reader.row }
    if row.is_empty() { continue }
    if row.cells.any(cell => cell.has('\n')) { fail MultilineHeader {} }
    return row
  }

  Row { line: 1, last_line: 1, cells: [] }
}

// Returns the rows from `lines[first]` on. Each should have `width` cells.
pub fn rows(lines: [Str], first: Size, width: Size) -> List<Row> {
  // A line that's a whole row by itself is read as that row, whatever is on the other lines.
  claim every i in first..lines.size {
    if whole_row(lines[i], width) is some(cells) { has_row(result, i + 1, cells) }
  }

  // No line is left out, and each row ends before the next begins, so none has another's lines.
  claim every i in first..lines.size {
    any row in result { row.line <= i + 1 <= row.last_line }
  }

  claim every row in result { first < row.line <= row.last_line <= lines.size }
  claim every k in 1..result.size { result[k - 1].last_line < result[k].line }

  var found = List<Row>(), at = first
  while at < lines.size {
    line = at + 1
    if whole_row(lines[at], width) is some(cells) {
      found.push(Row { line, last_line: line, cells })
      at += 1
    } else if end_of_quote(lines, at, width) is some(end)
        and whole_row(lines[at..end].join("\n"), width) is some(cells)
        and not joins_two_rows(cells) {
      found.push(Row { line, last_line: end, cells })
      at = end
    } else {
      found.push(broken_row(lines[at], line))
      at += 1
    }
  }

  found
}

spec fn has_row(found: [Row], line: Int, cells: [Text]) -> Bool {
  any row in found { row.line == line and row.cells == cells and row.flaw is none }
}

// A quoted cell may have line breaks, so this returns the position after the line that closes a
// quote that `lines[at]` leaves open. A quote that would take in a whole row is a stray one.
fn end_of_quote(lines: [Str], at: Size, width: Size) -> Size? {
  claim if result is some(end) {
    at < end <= lines.size and every i in at + 1..end { whole_row(lines[i], width) is none }
  }

  if not has_unpaired_quote(lines[at]) { return none }
  for next in at + 1..lines.size {
    if whole_row(lines[next], width) is not none { return none }
    if has_unpaired_quote(lines[next]) { return next + 1 }
  }

  none
}

fn has_unpaired_quote(line: Str) -> Bool { line.count("\"") % 2 == 1 }

// Two stray quotes in one column can make one row out of two. The cell between them then begins
// with the rest of the first row, and ends with the start of the second.
fn joins_two_rows(cells: [Text]) -> Bool {
  for column, cell in cells {
    [first_line, .., last_line] = cell.split('\n').list() else continue
    if first_line.count(",") == cells.size - 1 - column and last_line.count(",") == column {
      return true
    }
  }

  false
}

// Returns the cells, if the text is one row of valid CSV with the right number of them.
fn whole_row(text: Str, width: Size) -> List<Text>? {
  [cells] = (parse(text) catch _ { return none }) else return none
  if cells.size == width { cells } else { none }
}

fn broken_row(text: Str, line: Int) -> Row {
  cells = parse(text).flat_map(row => row) catch e {
    guess = text.split(',').map(cell => cell.replace("\"", ""))
    return Row { line, last_line: line, cells: guess, flaw: e.kind }
  }

  Row { line, last_line: line, cells, flaw: :wrong_cell_count }
}

fn parse(text: Str) -> List<List<Text>> { csv.rows(without_spaces_around_quotes(text), ',') }

fn without_spaces_around_quotes(text: Str) -> Text {
  csv.repair(text, ',', csv.Leniency { trim_around_quotes: true })
}
