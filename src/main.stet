// venue TRAVELLER VENUE [STOP...]
//
// Reads the two JSON files, judges the visit and prints the report.
import cli
import io
import system
import ./traveller { Traveller }
import ./venue { Venue }
import ./visit
import ./wording

// Judges a venue against one wheelchair user's own limits. Exits with 0 if the visit works, alone
// or with help, and with 1 if it's unsuitable or unknown.
data Options {
  traveller: cli.File,  // her chair and her limits, as JSON
  venue: cli.File,      // the venue's places and passages, as JSON
  // where she goes, before returning to the first (default: street table toilet)
  stops: List<Text>,
}

Options is cli.Cli { traveller as "TRAVELLER", venue as "VENUE", stops as "STOP" }

type BadInput { message: Text }

fn load<T: Owned, E: Shown>(file: cli.File, parse: fn([u8]) -> T fails E) -> T {
  source = io.read(file.path()) catch e { fail BadInput { message: "{e}" } }
  parse(source) catch e { fail BadInput { message: "{file.path()}: {e}" } }
}

// Returns the text to print, and whether the visit passes.
fn run(options: Options) -> (Text, Bool) {
  her = load(options.traveller, Traveller.from_json)
  recorded = load(options.venue, Venue.from_json)
  stops = if options.stops.is_empty() { visit.usual_stops } else { options.stops }
  report = visit.judge(her, recorded, stops) catch e { fail BadInput { message: "{e}" } }
  (wording.report_text(recorded.name, report), report.verdict.passes())
}

fn main() -> u8 {
  options = cli.read<Options>("venue") catch e { return cli.report(e) }
  (text, passes) = run(options) catch e {
    return io.report(2, "venue: {system.unquoted_line(e.message)}")
  }

  io.write_stdout(text) catch e { return io.report(3, "venue: the report was lost: {e}") }
  if passes { 0 } else { 1 }
}
