// The output folder. It's replaced as a whole, because settings from two plans may disagree about a
// cable, and a switch that's been removed mustn't leave its file behind.
import file_trees
import io
import system
import ./changes { Changes }
import ./labels
import ./plan { Plan }
import ./renames { repeatable_renames }
import ./renames_file
import ./report
import ./site { SwitchId, TentId }
import ./switch_settings
import ./tent_sheet

// Lists the files that a run wrote, so that the next can tell them from the technician's own.
pub const manifest = ".festnet-files"

data File { name: Text, text: Text }

// The folder holds something that replacing it would destroy.
pub data ForeignFile { name: Text }

// The folder holds the site file, which is never just an edit to the last plan.
pub data HoldsSiteFile {}

// Only a plan that has updates has a folder for them.
fn subfolders_for(files: [Text]) -> List<Text> {
  has_updates = files.any(name => name.starts_with("updates/"))
  if has_updates { ["switches", "tents", "updates"] } else { ["switches", "tents"] }
}

fn files_of(plan: Plan, changes: Changes?) -> List<File> {
  var files: List<File> = [
    File { name: "report.txt", text: report.write(plan, changes) },
    File { name: "labels.csv", text: labels.write(plan) },
  ]
  for id: SwitchId, switch in plan.site().switches {
    files.push(File { name: "switches/{switch.name}.cfg", text: switch_settings.write(plan, id) })
  }

  for id: TentId, tent in plan.site().tents {
    files.push(File { name: "tents/{tent.name}.txt", text: tent_sheet.write(plan, changes, id) })
  }

  done = repeatable_renames(plan.site())
  if not done.is_empty() {
    files.push(File { name: renames_file.file_name, text: renames_file.write(done) })
  }

  if changes is some(listed) {
    for id, text in listed.updates {
      files.push(File { name: "updates/{plan.site().switches[id].name}.cfg", text })
    }
  }

  files + [File { name: manifest, text: files.map(file => "{file.name}\n").join("") }]
}

fn check_is_ours(path: Path, site_file: Path) {
  folder = io.Folder.open_to_read(path) catch io.Error { reason: :missing, .. } { return }
  listed = folder.read_text(manifest) catch io.Error { reason: :missing, .. } { "" }
  our_files = Set<Text>.of(listed.lines().map(line => "{line}") + [manifest])
  subfolders = subfolders_for(our_files.keys())
  site = io.stat(site_file)
  for entry in folder.walk(enter: name => subfolders.has(name)) {
    is_ours = match entry.stat.kind {
      :file => our_files.has(entry.name)
      :folder => subfolders.has(entry.name)
      else => false
    }

    if not is_ours { fail ForeignFile { name: entry.name } }
    if site?.is_same_file(entry.stat) == true { fail HoldsSiteFile {} }
  }
}

pub fn save(plan: Plan, changes: Changes?, site_file: Path, path: Path) {
  files = files_of(plan, changes)
  options = system.TreeOptions {
    max_total_bytes: Size.largest(),
    mode: 0o666,
    replace_target: true,
  }

  file_trees.save_tree_with(path, options, tree => {
    for name in subfolders_for(files.map(file => file.name)) { tree.add_folder(name) }
    for file in files { tree.add_file(file.name, add => add(file.text)) }

    // This comes here because no other run can replace the folder while this one fills its tree.
    check_is_ours(path, site_file)
  })
}
