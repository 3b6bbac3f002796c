// The data folder, which holds the register as register.json, and a copy of each photo in
// photos/. Nothing is ever removed from it.
import codec
import error
import io
import json
import printf
import settings
import sha256
import system
import ./fields { Line }
import ./register { Photo, Register, Tree }

pub data Damaged { file: Text, why: Text }

pub Damaged is Shown {
  fn text(self) -> LogLine { "{@file} can't be read: {system.unquoted_line(@why)}" }
}

pub fn data_folder() -> Path {
  settings.path("CONDITION_DATA")
    else settings.path("HOME/.local/share/condition-reports")
    else fail settings.invalid("CONDITION_DATA", "set it to the folder for the register")
}

// Reading needs no lock, because a save replaces the whole file at once.
pub fn load(folder: Path) -> Register {
  file: Path = "{folder}/register.json"
  saved = io.read(file) catch io.Error { reason: :missing, .. } { return Register.new() }
  tree = json.decode_saved<Tree>(saved) catch e {
    fail Damaged { file: file.display(), why: "{e}" }
  }

  Register.from_tree(tree)
}

// Changes the register while other runs wait. If `change` fails, nothing is saved.
pub fn update<E>(folder: Path, change: fn(edit Register) fails E) {
  _lock = lock(folder)
  var register = load(folder)
  change(edit register)
  save(folder, register)
}

fn lock(folder: Path) -> io.Lock {
  io.make_folders(folder)
  io.lock("{folder}/")
}

fn save(folder: Path, register: Register) {
  io.save("{folder}/register.json", json.pretty(json.encode(register.tree())) + "\n")
}

// Copies a photo into the data folder, so that it can be sent even if the original is moved.
pub fn keep_photo(folder: Path, original: Path) -> Photo {
  contents = io.read(original)
  if contents.is_empty() { fail error.other("{original} is empty, so it isn't a photo") }
  file_name = original.name() else panic("a file that was read has a name")
  name = Line.of(printf.replace_control_chars(file_name.bytes.utf8_lossy()))
    else fail error.other("{original} needs a name that isn't blank")

  photo = Photo { name, digest: digest_of(contents), size: contents.size }
  io.make_folders("{folder}/photos")
  io.save(photo_path(folder, photo.digest), contents)
  photo
}

fn photo_path(folder: Path, digest: Str) -> Path { "{folder}/photos/{digest}" }

fn digest_of(contents: [u8]) -> Text { codec.hex(sha256.sha256(contents)) }
