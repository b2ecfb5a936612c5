// festnet SITE [--from EARLIER] [--out FOLDER]
import cli
import io
import system
import ./changes { Changes }
import ./earlier { Earlier }
import ./output
import ./plan { Plan }
import ./replanning { replan }
import ./report
import ./site { Site, Unplannable }
import ./site_file

// Works out ports, power and networks for a festival's switches, and reports which cut cables would
// take card readers offline.
data Options {
  site: cli.File,   // the switches, cables and devices
  from: cli.File?,  // the folder of the plan that's on the switches now, whose plugs stay put
  out: cli.File?,   // write the plan's files here, in place of an earlier plan's
}

Options is cli.Cli {
  site as "SITE", from as "--from EARLIER", out as "-o --out FOLDER"
}

table Trouble | exit_code: u8 {
  bad_site    | 1
  cant_read   | 2
  cant_write  | 3
}

data Failure { trouble: Trouble, message: Text }

fn read_site(path: Path) -> Site {
  text = io.read_text(path) catch e { fail Failure { trouble: :cant_read, message: "{e}" } }
  site_file.parse(text) catch e {
    fail Failure { trouble: :bad_site, message: "line {e.line}: {e.message}" }
  }
}

fn read_earlier(path: Path) -> Earlier {
  earlier.load(path) catch e { fail Failure { trouble: :cant_read, message: e.message } }
}

// The earlier plan is the technician's only record of what's on the switches.
fn check_apart(out: Path, from: Path) {
  overlaps = (io.is_within(out, from) or io.is_same_file(out, from)) catch e {
    fail Failure { trouble: :cant_write, message: "can't write the output folder: {e}" }
  }

  if overlaps {
    message = "the output folder can't be the earlier plan's folder, or inside it"
    fail Failure { trouble: :cant_write, message }
  }
}

fn make_plan(options: Options) -> (Plan, Changes?) {
  site = read_site(options.site.path())
  from = options.from else return (Plan(site), none)
  previous = read_earlier(from.path())
  if options.out is some(out) { check_apart(out.path(), from.path()) }
  (plan, changes) = replan(site, previous)
  (plan, changes)
}

fn save_plan(plan: Plan, changes: Changes?, site: Path, folder: Path) {
  output.save(plan, changes, site, folder) catch e {
    message = match e {
      output.ForeignFile(file) =>
        "the output folder would be replaced, but festnet didn't write its \"{file.name}\""
      output.HoldsSiteFile(_) => "the output folder would be replaced, but the site file is in it"
      else => "can't write the output folder: {e}"
    }

    fail Failure { trouble: :cant_write, message }
  }
}

fn run(options: Options) {
  (plan, changes) = make_plan(options) catch Unplannable(e) {
    fail Failure { trouble: :bad_site, message: e.message }
  }

  if options.out is some(folder) { save_plan(plan, changes, options.site.path(), folder.path()) }
  io.with_stdout(print => print(report.write(plan, changes))) catch e {
    fail Failure { trouble: :cant_write, message: "the report is incomplete: {e.text()}" }
  }
}

fn main() -> u8 {
  options = cli.read<Options>("festnet") catch e { return cli.report(e) }
  run(options) catch failure {
    return io.report(failure.trouble.exit_code, "festnet: {system.unquoted_line(failure.message)}")
  }

  0
}
