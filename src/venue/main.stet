// venue TRAVELLER VENUE [STOP...]
//
// Reads the two JSON files, judges the visit and prints the report.
import cli
import io
import json
import system
import ../layout
import ./refusals
import ../../traveller { Traveller }
import ../../venue { Venue }
import ../../visit
import ../../wording

// Judges a venue against one wheelchair user's own limits. Exits with 0 if the visit works, alone
// or with help, and with 1 if it's unsuitable or unknown.
data Options {
  traveller: cli.File,  // her chair and her limits, as JSON
  venue: cli.File,      // the venue's places and passages, as JSON
  // where she goes, before returning to the first (default: street table toilet)
  stops: List<Text>,
}

Options is cli.Cli { traveller as "TRAVELLER", venue as "VENUE", stops as "STOP" }

type BadInput { message: Text }

BadInput is Shown {
  fn text(self) -> Text { @message }
}

fn load<T: Owned, E: Shown>(file: cli.File, parse: fn([u8]) -> T fails E) -> T {
  source = io.read(file.path()) catch e { fail BadInput { message: "{e}" } }
  parse(source) catch e { fail BadInput { message: "{file.path()}: {e}" } }
}

fn parse_venue(source: [u8]) -> Venue {
  Venue.from_json(source) catch json.Error(e) {
    fail BadInput { message: refusals.message(source, e) }
  }
}

// Returns the text to print, and whether the visit passes.
fn run(options: Options) -> (Text, Bool) {
  her = load(options.traveller, Traveller.from_json)
  recorded = load(options.venue, parse_venue)
  stops = if options.stops.is_empty() { visit.usual_stops } else { options.stops }
  report = visit.judge(her, recorded, stops) catch e { fail BadInput { message: "{e}" } }
  (wording.report_text(recorded.name, report), report.verdict.passes())
}

fn main() -> u8 {
  // It judges the traveller and the venue that it read, once, for the stops that she asked for.
  claim visit.judge.calls.size <= 1
  claim before visit.judge(her, recorded, stops) {
    (any Traveller.from_json(_) returned parsed { parsed == her })
      and (any Venue.from_json(_) returned parsed { identical(parsed, recorded) })
      and any cli.read<Options>(_, _, _, _, _) returned asked {
        stops == if asked.stops.is_empty() { visit.usual_stops } else { asked.stops }
      }
  }

  // It prints that report, once, and nothing else but its usage.
  claim never uses Stdout except [io.write_stdout, cli.read, cli.report]
  claim io.write_stdout.calls.size <= 1
  claim before io.write_stdout(printed) {
    any visit.judge(_, recorded, _) returned report {
      layout.has_lines(printed, layout.of_report(recorded.name, report))
    }
  }

  // A visit that has been judged is never passed off as bad input.
  claim after visit.judge(_, _, _) returned _ { io.write_stdout called }
  claim if io.write_stdout returned _ { result <= 1 }

  // The exit code only gives a verdict if the report was written, and then it's the report's.
  claim if cli.report never called and result <= 1 {
    io.write_stdout returned _ and any visit.judge(_, _, _) returned report {
      (result == 0) == (report.verdict is :independent | :with_help)
    }
  }

  options = cli.read<Options>("venue") catch e { return cli.report(e) }
  (text, passes) = run(options) catch e {
    return io.report(2, "venue: {system.unquoted_line(e.message)}")
  }

  io.write_stdout(text) catch e { return io.report(3, "venue: the report was lost: {e}") }
  if passes { 0 } else { 1 }
}
