// What the files in a plan's folder are called, for the code that writes it and the code that reads
// it back.
import io

pub const report = "report.txt"
pub const labels = "labels.csv"
pub const renames_done = "renames-done.csv"

// Lists the files that a run wrote, so that the next can tell them from the technician's own.
pub const manifest = ".festnet-files"

const switches_folder = "switches"
const tents_folder = "tents"
const updates_folder = "updates"
const commands_extension = ".cfg"

pub fn settings(switch: Str) -> Text { "{switches_folder}/{switch}{commands_extension}" }

pub fn update(switch: Str) -> Text { "{updates_folder}/{switch}{commands_extension}" }

pub fn sheet(tent: Str) -> Text { "{tents_folder}/{tent}.txt" }

// Only a plan that has updates has a folder for them.
pub fn subfolders_for(files: [Text]) -> List<Text> {
  var subfolders: List<Text> = [switches_folder, tents_folder]
  if files.any(file => is_in(file, updates_folder)) { subfolders.push(updates_folder) }
  subfolders
}

fn is_in(file: Str, subfolder: Str) -> Bool { file.strip_prefix(subfolder)?.get(0) == '/' }

pub fn manifest_text(files: [Text]) -> Text { files.map(file => "{file}\n").join("") }

// The manifest is a hidden file, so a copy of the folder may lack it.
pub fn listed_files(folder: io.Folder) -> List<Text> {
  listed = folder.read_text(manifest) catch io.Error { reason: :missing, .. } { "" }
  listed.lines().map(line => "{line}")
}

// Only the manifest shows that a file is missing for a switch that has nothing plugged in.
pub fn settings_files(folder: io.Folder) -> List<Text> {
  found = folder.list_names(switches_folder).map(name => "{switches_folder}/{name}")
  Set.of(listed_files(folder) + found).keys().filter(file => {
    is_in(file, switches_folder) and file.ends_with(commands_extension) and not file.contains("/.")
  })
}
