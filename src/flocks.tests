const header = "flock,latitude,longitude,time_zone,start,target,current\n"

fn read_flock(row: Str) -> Flock { read_rows("{header}{row}")[0].flock() }

test "a row is a flock" {
  flock = read_flock("Hill Barn,43.07,-89.4,America/Chicago,2027-09-01,16:00,14:30")
  expect flock.name == "Hill Barn"
  expect flock.place == Place { latitude: 43.07, longitude: -89.4 }
  expect flock.zone.name() == "America/Chicago"
  expect "{flock.start}" == "2027-09-01"
  expect flock.goal == Goal { target: 960, current: 870 }
}

test "a spreadsheet's file is read, with its own order, extra columns and empty rows" {
  rows = read_rows(
    "\u{feff}Owner, Flock,Current,Target,Start,Time_Zone,Longitude,Latitude\r\n"
      + ",,,,,,,\r\nAnn,\"Høns, east\", ,16, 2027-09-01,Europe/Oslo,10.7,59.9\r\n"
  )
  expect rows.map(row => row.line) == [3]
  expect rows[0].flock().name == "Høns, east"
  expect rows[0].flock().goal == Goal { target: 960, current: 0 }
}

test "a mistake names its column" {
  expect read_flock(
    "a,{each("90.1", "NaN", "inf", "43N", "")},0,UTC,2027-09-01,16,"
  ) fails Mistake.latitude
  expect read_flock("a,0,-180.1,UTC,2027-09-01,16,") fails Mistake.longitude
  expect read_flock("a,0,0,Central,2027-09-01,16,") fails Mistake.time_zone
  expect read_flock("a,0,0,UTC,2027-02-29,16,") fails Mistake.start
  expect read_flock("a,0,0,UTC,2027-09-01,,") fails Mistake.target
  expect read_flock("a,0,0,UTC,2027-09-01,16,25") fails Mistake.current
}

test "a name has to suit a file" {
  name = each("", "..", ".hidden", "a/b", "a\\b", "\"a\nb\"")
  expect read_flock("{name},0,0,UTC,2027-09-01,16,") fails Mistake.name
}

test "flocks that share a name are both refused, and the others aren't" {
  rest = ",0,0,UTC,2027-09-01,16,\n"
  rows = read_rows("{header}North{rest}South{rest}north{rest}")
  expect rows[each(0, 2)].flock() fails Mistake.shared_name
  expect rows[1].flock().name == "South"
}

test "a file with a missing column or a broken row is refused whole" {
  expect read_rows("") fails MissingColumn { name: "flock" }
  expect read_rows(header.replace("current", "curent")) fails MissingColumn { name: "current" }
  expect read_rows("{header}a,0,0") fails csv.ParseError { line: 2, kind: :wrong_cell_count }
}
