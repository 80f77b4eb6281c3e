// coop-lights FLOCKS FOLDER [--days N]
//
// Plans every flock in a list, several at a time, and saves each one's schedule in a folder.
import cli
import cores
import file_details
import io
import logging
import system
import ./flocks
import ./report
import ./schedule
import ./season
import ./timer_file

// Plans the coop lights for each flock in a list, and saves its timer schedule as FOLDER/NAME.csv.
data Options {
  // a CSV file with the columns flock, latitude, longitude, time_zone, start, target and current,
  // and optionally timer and off_by
  list: cli.File,
  folder: cli.File,               // where the schedules go
  days: season.SeasonDays = 365,  // the length of the season, from each flock's start date
}

Options is cli.Cli { list as "FLOCKS", folder as "FOLDER", days as "--days N" }

const some_flocks_failed: u8 = 1
const could_not_start: u8 = 2

// The flock's schedule would have been saved over the list of flocks.
data WouldReplaceList {}

// The flock's schedule would have been saved through a symbolic link.
data FileIsLink {}

// Only `plan_and_log` logs, and it tags each line. The other two say why a run can't start.
claim never uses Log except [plan_and_log, cli.report, io.report]

fn main() -> u8 {
  options = cli.read<Options>("coop-lights") catch e { return cli.report(e) }
  entries = prepare(options) catch e {
    return io.report(could_not_start, "coop-lights: {system.unquoted_line("{e}")}")
  }

  planned = cores.map(entries, entry => plan_and_log(entry, options)).count(is_saved => is_saved)
  Console.print("planned {planned.with_commas()} of {entries.size.with_noun("flock", "flocks")}")
  if planned == entries.size { 0 } else { some_flocks_failed }
}

// Does all that can fail before there's a flock to blame.
fn prepare(options: Options) -> List<flocks.Entry> {
  // Bytes that aren't UTF-8 become U+FFFD, so that they're a mistake in just their own cell.
  entries = flocks.read_entries(io.read(options.list.path()).utf8_lossy())
  io.make_folders(options.folder.path())
  entries
}

// Returns whether the flock's schedule was saved. This mustn't fail, or it would cancel the others.
fn plan_and_log(entry: flocks.Entry, options: Options) -> Bool {
  claim succeeds

  // Every row is logged, as planned or not. Just those of several lines get a warning that gives
  // them.
  claim if result { report.log_season returned _ } else { logging.error called }
  claim report.warn_of_several_lines.calls.size == if entry.last_line > entry.line { 1 } else { 0 }
  claim before report.warn_of_several_lines(line, last_line) {
    line == entry.line and last_line == entry.last_line
  }

  with Log = logging.ExtraFields { fields: [("flock", "{entry.name()}")] } {
    if entry.last_line > entry.line { report.warn_of_several_lines(entry.line, entry.last_line) }
    plan_and_save(entry.flock(), options) catch e {
      reason: LogLine = match e {
        flocks.BrokenRow(broken) => "{broken.flaw.message()}"
        flocks.Mistake(mistake) => mistake.message
        flocks.MisleadingZone(misleading) => misleading.message()
        schedule.OffTheCalendar(_) => "the season has to fit in the years 0000 to 9999"
        WouldReplaceList(_) => "its schedule would replace the list of flocks"
        FileIsLink(_) => "its schedule's file is a link"
        io.Error(failure) => "{failure}"
      }

      logging.error("not planned: {reason}", [("line", "{entry.line}")])
      return false
    }
  }

  true
}

fn plan_and_save(flock: flocks.Flock, options: Options) {
  // What's saved is this flock's own plan, on its own clocks, and the log describes that plan.
  claim before io.save(_, text, _) {
    text == timer_file.format(schedule.plan(flock, options.days), flock.zone, flock.timer)
  }

  claim before report.log_season(_, days) {
    io.save returned _ and days == schedule.plan(flock, options.days)
  }

  claim if succeeds { io.save returned _ and report.log_season returned _ }

  file: Path = "{options.folder.path()}/{flock.name}.csv"

  // This comes first, since the runtime logs untagged advice when a call tries to follow the link.
  if file_details.metadata(file, follow: false)?.kind is some(:link) { fail FileIsLink {} }
  if io.is_same_file(file, options.list.path()) { fail WouldReplaceList {} }
  days = schedule.plan(flock, options.days)
  io.save(file, timer_file.format(days, flock.zone, flock.timer))
  report.log_season(flock, days)
}
