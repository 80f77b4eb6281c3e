// No flock drops out without a word, whatever is in a column of notes. That's rule 8 of NOTES.md.
import server/scenarios { main_host, read_file, run_command }
import ./main { count_days, refusal, with_flocks, with_list }
import ./report { field, lines_of, warnings }
import ./samples { Note, header, list_of, with_cell }

const details = ",43,-89,America/Chicago,2027-09-01,16:00,,"  // All that's between name and note.

fn several_lines_warning(line: Int, last_line: Int) -> Text {
  "warn: the row runs over several lines, so check that no flock is hidden in it"
    + " line={line} last_line={last_line}"
}

test "the log warns of a row whose note may hide a flock" with scenarios {
  rows = "North{details}\"old barn\nSouth{details}vent, 12\"\nWest{details}\n"
  with_flocks(rows, "notes", () => {
    run = run_command("flocks.csv out --days 2")
    expect (run.exit_code, run.stdout) == (0, "planned 2 of 2 flocks\n")
    expect warnings(run.stderr) == ["{several_lines_warning(2, 3)} flock=\"North\""]
  })
}

test "the log warns of any row that takes several lines, whether it's planned or refused"
    with scenarios {
  rows = "North{details}\"one line, quoted\"\n"
    + "South{details}\"new roof\n\ncall first\"\n"
    + "East{details.replace("43", "93")}\"old barn\nby the creek\"\n"
    + "West{details}\n"
  with_list(list_of(rows, "notes").replace("\n", each("\n", "\r\n")), () => {
    run = run_command("flocks.csv out --days 2")
    expect (run.exit_code, run.stdout) == (1, "planned 3 of 4 flocks\n")
    expect warnings(run.stderr).size == 2
    expect lines_of("South", run.stderr)[0] == several_lines_warning(3, 5)
    expect lines_of("East", run.stderr) == [
      several_lines_warning(6, 7),
      "error: not planned: latitude must be degrees north, from -90 to 90 line=6",
    ]
    expect count_days("out/South.csv") == 2
    expect read_file("out/South.csv") == read_file("out/West.csv")
  })
}

test "an empty row of several lines gets no warning, above the header or below it" with scenarios {
  empty = each("\n,,,,,,,\n", ",,,,,,,\"\n\"\n")
  with_list(empty + list_of("{empty}West{details}\n", "\"notes, if any\""), () => {
    run = run_command("flocks.csv out --days 2")
    expect (run.exit_code, run.stdout) == (0, "planned 1 of 1 flock\n")
    expect warnings(run.stderr).is_empty()
  })
}

test "a header that runs over several lines stops the run before it writes anything"
    with scenarios {
  rows = "North{details}\nSouth{details}vent 12\"\nWest{details}\n"
  with_flocks(rows, "\"notes", () => {
    expect run_command("flocks.csv out --days 2") == refusal("the header runs over several lines")
    expect not main_host().edit_disk(disk => disk.is_folder("out"))
  })
}

type Line = flock(Note) | mistaken_flock(Note) | only_a_note(Note) | empty_row | blank_line
type NotesColumn = Int where 0 <= it <= 7

data NotedList { column: NotesColumn, lines: List<Line>, is_crlf: Bool }

fn NotedList.text(self, heading: Str) -> Text {
  var text = with_cell(header.trim(), @column, heading)
  for i, line in @lines {
    text.add(match line {
      :flock(note) => with_cell("<{i}>,43,-89,UTC,2027-09-01,16,", @column, note.cell)
      :mistaken_flock(note) => with_cell("<{i}>,93,-89,UTC,2027-09-01,16,", @column, note.cell)
      :only_a_note(note) => with_cell(",,,,,,", @column, note.cell)
      :empty_row => ",,,,,,,\n"
      :blank_line => "\n"
    })
  }

  if @is_crlf { text.replace("\n", "\r\n") } else { text }
}

fn number(name: Str, log_line: Str) -> Int {
  field(name, log_line)?.to_int() else panic("the line has that number")
}

// Reads the log as the office would, to see whether this line of it speaks for a line of the list.
fn accounts_for(log_line: Str, line_number: Int, list_line: Str) -> Bool {
  if log_line.starts_with("info: planned") {
    name = field("flock", log_line) else panic("every line is tagged")
    list_line.contains(name.trim_chars("\""))
  } else if log_line.starts_with("error: not planned") {
    number("line", log_line) == line_number
  } else if log_line.starts_with("warn: the row runs over several lines") {
    number("line", log_line) <= line_number <= number("last_line", log_line)
  } else {
    false
  }
}

const filler = ascii_set(",\" ")

fn expect_every_line_is_accounted_for(list_text: Str, log: Str) {
  for i, line in list_text.lines() {
    if i == 0 or line.trim_chars(filler).is_empty() { continue }
    expect log.lines().any(log_line => accounts_for(log_line, i + 1, line))
  }
}

test "whatever the notes, the log accounts for every line that isn't empty" (list: NotedList)
    with scenarios {
  text = list.text("notes")
  with_list(text, () => {
    expect_every_line_is_accounted_for(text, run_command("flocks.csv out --days 1").stderr)
  })
}

test "whatever the notes' heading, the log accounts for every line, or the run stops" (
  list: NotedList,
  heading: Note,
) with scenarios {
  text = list.text(heading.cell)
  with_list(text, () => {
    run = run_command("flocks.csv out --days 1")
    if run.exit_code != 2 { expect_every_line_is_accounted_for(text, run.stderr) }
    expect (run.exit_code != 2) == (heading is :plain | :quoted)
  })
}
