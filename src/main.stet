// The command line, and the files that it names.
must not panic

import cli
import csv
import io
import system
import ./chart
import ./flows { parse_plant }
import ./report
import ./study { Study }
import ./units { Gap }

// Charts how much of a plant's waste heat could be reused. FILE, or else standard input, is CSV
// with the columns name, start, target (both in °C) and heat_per_degree (in kW per °C).
data Options {
  file: cli.File?,
  gap: Gap = 10,                        // the smallest temperature gap to allow, in °C
  out: cli.File?,                       // save to this file instead of printing
  title: Text = "Waste heat matching",  // the chart's heading
  report: Bool,                         // give the figures as text, in place of the SVG chart
  matches: Bool,                        // also say which flow should warm which
  whole: Bool,                          // write the heat in whole kW; not with --matches
} where not (whole and matches), "--whole can't be used with --matches, since matches stay exact"

Options is cli.Cli {
  file as "FILE", gap as "-g --gap DEGREES", out as "-o --out FILE", title as "--title TEXT"
}

table Stage     | exit_code: u8 {
  invalid_flows | 1
  reading       | 2
  writing       | 3
}

type Failure { stage: Stage, message: Text }

fn run(options: Options) {
  bytes = io.reader_or_stdin(options.file?.path()).read_all() catch e {
    fail Failure { stage: :reading, message: "{e}" }
  }

  text = bytes.utf8()
    else fail Failure { stage: :invalid_flows, message: "the flows aren't UTF-8 text" }
  plant = parse_plant(text, for_matches: options.matches) catch e {
    message: Text = match e {
      csv.ParseError(malformed) => "line {malformed.line}: {malformed.kind.message()}"
      flows.InvalidFlows(invalid) => "{invalid}"
    }

    fail Failure { stage: :invalid_flows, message }
  }

  if options.out is some(out) { refuse_to_overwrite(out.path(), bytes) }

  study = Study(plant, options.gap)
  output = if options.report {
    report.report(study, options.matches, options.whole)
  } else {
    chart.chart(study, options.title, options.matches, options.whole)
  }

  io.save_or_print(options.out?.path(), add => add(output)) catch e {
    fail Failure { stage: :writing, message: "{e}" }
  }
}

// This goes by what the file holds, since nothing says which file a pipe's bytes came from.
fn refuse_to_overwrite(out: Path, input: [u8]) {
  holds_input = (io.stat(out) is some(stat)
      and stat.kind is :file
      and stat.size == input.size
      and io.read(out) == input) catch e {
    fail Failure { stage: :writing, message: "{e}" }
  }

  if holds_input {
    fail Failure { stage: :reading, message: "--out would overwrite the list of flows" }
  }
}

fn main() -> u8 {
  options = cli.read<Options>("heatmatch") catch e { return cli.report(e) }
  run(options) catch failure {
    return io.report(failure.stage.exit_code, "heatmatch: {system.unquoted_line(failure.message)}")
  }

  0
}
