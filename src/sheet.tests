fn pairs(text: Str) -> List<Row> { rows(text.lines(), 0, 2) }

test "a quoted cell may have commas, quotes and line breaks" {
  expect pairs("a,\"1,2\"\r\nb,\"5\"\" pipe\r\n\r\nleaks\r\nbadly\"\r\nc,3") == [
    Row { line: 1, last_line: 1, cells: ["a", "1,2"] },
    Row { line: 2, last_line: 5, cells: ["b", "5\" pipe\n\nleaks\nbadly"] },
    Row { line: 6, last_line: 6, cells: ["c", "3"] },
  ]
}

test "a broken row has its flaw, and a guess at its cells" {
  expect pairs("a\nb,1,2\n\"c,1\nd,1\ne,5\" pipe\n\"f\"g,1\nh\r,1") == [
    Row { line: 1, last_line: 1, cells: ["a"], flaw: :wrong_cell_count },
    Row { line: 2, last_line: 2, cells: ["b", "1", "2"], flaw: :wrong_cell_count },
    Row { line: 3, last_line: 3, cells: ["c", "1"], flaw: :unclosed_quote },
    Row { line: 4, last_line: 4, cells: ["d", "1"] },
    Row { line: 5, last_line: 5, cells: ["e", "5 pipe"], flaw: :bare_quote },
    Row { line: 6, last_line: 6, cells: ["fg", "1"], flaw: :text_after_quote },
    Row { line: 7, last_line: 7, cells: ["h\r", "1"], flaw: :bare_cr },
  ]
}

test "two stray quotes don't make one cell of the rows between them" {
  expect pairs("a,\"1\nb,2\nc,3\"").map(row => row.flaw) == [:unclosed_quote, none, :bare_quote]
}

test "a stray quote doesn't break a later row that has a line break" {
  expect pairs("a,\"1\nb,\"2\n3\"")[1..] == [Row { line: 2, last_line: 3, cells: ["b", "2\n3"] }]
}
