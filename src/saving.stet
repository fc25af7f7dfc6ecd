// Saves the rule file and the server-only list as a pair, since a rejection could be missing from
// both if they came from different runs.
import io

pub fn save(out: Path, rules: Str, list: Str) {
  rules_file: Path = "{out}/rules.json"
  list_file: Path = "{out}/server-only.txt"
  backup: Path = "{out}/.server-only.txt.old"

  io.make_folders(out)
  _lock = io.lock("{out}/")
  had_list = io.exists(list_file)
  if had_list { io.copy_file(list_file, backup) }

  {
    io.save(list_file, list)
    io.save(rules_file, rules)
  } catch e {
    // A save can fail after it has replaced its file, so the rule file says which list belongs.
    // Putting the old one back takes no space, in case the disk is full.
    if not holds(rules_file, rules) {
      if had_list { io.rename(backup, list_file) } else { io.remove(list_file) }
    }

    io.remove(backup)
    fail e
  }

  io.remove(backup)
}

fn holds(file: Path, text: Str) -> Bool {
  contents = io.read(file) catch _ { return false }
  contents == text.bytes
}
