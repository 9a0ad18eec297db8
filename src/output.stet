import error
import file_trees { TreeWriter }
import system

// Makes a folder that appears whole or not at all. It never replaces anything.
pub fn save_folder<E>(path: Path, fill: fn(edit TreeWriter) fails E | error.Error) {
  options = system.TreeOptions {
    max_total_bytes: Size.largest(),
    max_entries: Size.largest(),
    mode: 0o666,
  }

  file_trees.save_tree_with(path, options, fill)
}
