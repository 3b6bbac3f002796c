// The data folder, which holds the register as register.json.
import io
import json
import settings
import system
import ./register { Register, Tree }

pub data Damaged { file: Text, why: Text }

pub Damaged is Shown {
  fn text(self) -> LogLine { "{@file} can't be read: {system.unquoted_line(@why)}" }
}

pub fn data_folder() -> Path {
  settings.path("CONDITION_DATA")
    else settings.path("HOME/.local/share/condition-reports")
    else fail settings.invalid("CONDITION_DATA", "set it to the folder for the register")
}

// Reading needs no lock, because a save replaces the whole file at once.
pub fn load(folder: Path) -> Register {
  file: Path = "{folder}/register.json"
  saved = io.read(file) catch io.Error { reason: :missing, .. } { return Register.new() }
  tree = json.decode_saved<Tree>(saved) catch e {
    fail Damaged { file: file.display(), why: "{e}" }
  }

  Register.from_tree(tree)
}

// Changes the register while other runs wait. If `change` fails, nothing is saved.
pub fn update<E>(folder: Path, change: fn(edit Register) fails E) {
  _lock = lock(folder)
  var register = load(folder)
  change(edit register)
  save(folder, register)
}

fn lock(folder: Path) -> io.Lock {
  io.make_folders(folder)
  io.lock("{folder}/")
}

fn save(folder: Path, register: Register) {
  io.save("{folder}/register.json", json.pretty(json.encode(register.tree())) + "\n")
}
