// The output folder. It's replaced as a whole, because settings from two plans may disagree about a
// cable, and a switch that's been removed mustn't leave its file behind.
import file_trees
import io
import system
import ./changes { Changes }
import ./labels
import ./plan { Plan }
import ./plan_folder { listed_files, manifest, manifest_text, subfolders_for }
import ./renames { repeatable_renames }
import ./renames_file
import ./report
import ./site { SwitchId, TentId }
import ./switch_settings
import ./tent_sheet

data File { name: Text, text: Text }

// The folder holds something that replacing it would destroy.
pub data ForeignFile { name: Text }

// The folder holds the site file, which is never just an edit to the last plan.
pub data HoldsSiteFile {}

fn files_of(plan: Plan, changes: Changes?) -> List<File> {
  var files: List<File> = [
    File { name: plan_folder.report, text: report.write(plan, changes) },
    File { name: plan_folder.labels, text: labels.write(plan) },
  ]
  for id: SwitchId, switch in plan.site().switches {
    text = switch_settings.write(plan, id)
    files.push(File { name: plan_folder.settings(switch.name), text })
  }

  for id: TentId, tent in plan.site().tents {
    text = tent_sheet.write(plan, changes, id)
    files.push(File { name: plan_folder.sheet(tent.name), text })
  }

  done = repeatable_renames(plan.site())
  if not done.is_empty() {
    files.push(File { name: plan_folder.renames_done, text: renames_file.write(done) })
  }

  if changes is some(listed) {
    for id, text in listed.updates {
      files.push(File { name: plan_folder.update(plan.site().switches[id].name), text })
    }
  }

  files + [File { name: manifest, text: manifest_text(files.map(file => file.name)) }]
}

fn check_is_ours(path: Path, site_file: Path) {
  folder = io.Folder.open_to_read(path) catch io.Error { reason: :missing, .. } { return }
  our_files = Set<Text>.of(listed_files(folder) + [manifest])
  subfolders = subfolders_for(our_files.keys())
  site = io.stat(site_file)
  for entry in folder.walk(enter: name => subfolders.has(name)) {
    is_ours = match entry.stat.kind {
      :file => our_files.has(entry.name)
      :folder => subfolders.has(entry.name)
      else => false
    }

    if not is_ours { fail ForeignFile { name: entry.name } }
    if site?.is_same_file(entry.stat) == true { fail HoldsSiteFile {} }
  }
}

pub fn save(plan: Plan, changes: Changes?, site_file: Path, path: Path) {
  files = files_of(plan, changes)
  options = system.TreeOptions {
    max_total_bytes: Size.largest(),
    mode: 0o666,
    replace_target: true,
  }

  file_trees.save_tree_with(path, options, tree => {
    for name in subfolders_for(files.map(file => file.name)) { tree.add_folder(name) }
    for file in files { tree.add_file(file.name, add => add(file.text)) }

    // This comes here because no other run can replace the folder while this one fills its tree.
    check_is_ours(path, site_file)
  })
}
