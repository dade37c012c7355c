// The command line, and the files that it names.
must not panic

import cli
import csv
import io
import system
import ./chart
import ./columns { names_every_column }
import ./flow_list { is_blank_row, parse_plant }
import ./problems { InvalidFlows }
import ./report
import ./study { Study }
import ./units { Gap }

// Charts how much of a plant's waste heat could be reused. FILE, or else standard input, is CSV
// with the columns name, start, target (both in °C) and heat_per_degree (in kW per °C).
data Options {
  file: cli.File?,
  gap: Gap = 10,                        // the smallest temperature gap to allow, in °C
  out: cli.File?,                       // save to this file instead of printing
  title: Text = "Waste heat matching",  // the chart's heading
  report: Bool,                         // give the figures as text, in place of the SVG chart
  matches: Bool,                        // also say which flow should warm which
  whole: Bool,                          // write the heat in whole kW; not with --matches
} where not (whole and matches), "--whole can't be used with --matches, since matches stay exact"

Options is cli.Cli {
  file as "FILE", gap as "-g --gap DEGREES", out as "-o --out FILE", title as "--title TEXT"
}

table Cause        | exit_code: u8 {
  invalid_flows    | 1
  unreadable_input | 2
  out_holds_flows  | 2
  unreadable_out   | 3
  unwritten_output | 3
}

type Failure { cause: Cause, message: Text }

// No file is written until it's been found not to hold a list of flows.
claim before io.save_or_print(out, _) {
  if out is some(path) { holds_flows(path) returned false }
}

claim never uses files except [files.read, io.save_or_print]

fn run(options: Options) {
  bytes = io.reader_or_stdin(options.file?.path()).read_all() catch e {
    fail Failure { cause: :unreadable_input, message: "{e}" }
  }

  text = bytes.utf8()
    else fail Failure { cause: :invalid_flows, message: "the flows aren't UTF-8 text" }
  plant = parse_plant(text, for_matches: options.matches) catch e {
    message: Text = match e {
      csv.ParseError(malformed) => "line {malformed.line}: {malformed.kind.message()}"
      InvalidFlows(invalid) => "{invalid}"
    }

    fail Failure { cause: :invalid_flows, message }
  }

  if options.out is some(out) { refuse_to_overwrite(out.path()) }

  study = Study(plant, options.gap)
  output = if options.report {
    report.report(study, options.matches, options.whole)
  } else {
    chart.chart(study, options.title, options.matches, options.whole)
  }

  io.save_or_print(options.out?.path(), add => add(output)) catch e {
    fail Failure { cause: :unwritten_output, message: "{e}" }
  }
}

// A file that can't be read might be a list of flows, so it's left alone too.
fn refuse_to_overwrite(out: Path) {
  is_list = holds_flows(out) catch e { fail Failure { cause: :unreadable_out, message: "{e}" } }
  if is_list {
    fail Failure { cause: :out_holds_flows, message: "--out would overwrite a list of flows" }
  }
}

// Looks at the header, which is the first row that isn't blank. `parse_plant` skips to it too, but
// needs the whole file as UTF-8. This file may be huge, and a list that isn't all UTF-8 still has
// to be kept, so it's read a line at a time, and no further. A pipe or a device is never read.
fn holds_flows(path: Path) -> Bool {
  if not (io.stat(path) is some(stat) and stat.kind is :file and stat.size > 0) { return false }

  var file = io.reader(path), rows = csv.line_reader(',')
  rows.max_row_bytes = system.no_limit
  while file.read_line() is some(line) {
    match rows.add_line(line.utf8_lossy()) {
      :row => if not is_blank_row(rows.row) { return names_every_column(rows.row) }
      :need_input => {}
      :invalid(_) => return false
    }
  }

  false
}

fn main() -> u8 {
  options = cli.read<Options>("heatmatch") catch e {
    // cli would tell a gap that's too large for 64 bits that it isn't a number.
    if e.reason is :invalid and "{e.name}" == "--gap" {
      return cli.report(
        cli.invalid(
          "heatmatch",
          "--gap has to be from 0 to 1,000,000, with at most 2 decimal places",
        )
      )
    }

    return cli.report(e)
  }

  run(options) catch failure {
    return io.report(failure.cause.exit_code, "heatmatch: {system.unquoted_line(failure.message)}")
  }

  0
}
