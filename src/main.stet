// festnet SITE [--out FOLDER]
import cli
import io
import system
import ./output
import ./plan { Plan }
import ./report
import ./site_file

// Works out ports, power and networks for a festival's switches, and reports which cut cables would
// take card readers offline.
data Options {
  site: cli.File,  // the switches, cables and devices
  out: cli.File?,  // write the plan's files here, in place of an earlier plan's
}

Options is cli.Cli { site as "SITE", out as "-o --out FOLDER" }

table Trouble | exit_code: u8 {
  bad_site    | 1
  cant_read   | 2
  cant_write  | 3
}

data Failure { trouble: Trouble, message: Text }

fn read_plan(path: Path) -> Plan {
  text = io.read_text(path) catch e { fail Failure { trouble: :cant_read, message: "{e}" } }
  site = site_file.parse(text) catch e {
    fail Failure { trouble: :bad_site, message: "line {e.line}: {e.message}" }
  }

  Plan(site) catch e { fail Failure { trouble: :bad_site, message: e.message } }
}

fn save_plan(plan: Plan, site: Path, folder: Path) {
  output.save(plan, site, folder) catch e {
    message = match e {
      output.ForeignFile(file) =>
        "the output folder would be replaced, but festnet didn't write its \"{file.name}\""
      output.HoldsSiteFile(_) => "the output folder would be replaced, but the site file is in it"
      else => "can't write the output folder: {e}"
    }

    fail Failure { trouble: :cant_write, message }
  }
}

fn run(options: Options) {
  plan = read_plan(options.site.path())
  if options.out is some(folder) { save_plan(plan, options.site.path(), folder.path()) }
  io.with_stdout(print => print(report.write(plan))) catch e {
    fail Failure { trouble: :cant_write, message: "the report is incomplete: {e.text()}" }
  }
}

fn main() -> u8 {
  options = cli.read<Options>("festnet") catch e { return cli.report(e) }
  run(options) catch failure {
    return io.report(failure.trouble.exit_code, "festnet: {system.unquoted_line(failure.message)}")
  }

  0
}
