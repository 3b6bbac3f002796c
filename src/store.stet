// The data folder, which holds the register as register.json, and a copy of each photo in
// photos/. No copy is ever removed.
import codec
import error
import io
import json
import settings
import sha256
import system
import ./fields { Line }
import ./outbox { Outbox }
import ./register { Photo, Register, Tree }
import ./split { Enclosure }

pub data Damaged { file: Text, why: Text }

pub Damaged is Shown {
  fn text(self) -> LogLine { "{@file} can't be read: {system.unquoted_line(@why)}" }
}

pub fn data_folder() -> Path {
  settings.path("CONDITION_DATA")
    else settings.path("HOME/.local/share/condition-reports")
    else fail settings.invalid("CONDITION_DATA", "set it to the folder for the register")
}

// Reading needs no lock, because a save replaces the whole file at once.
pub fn load(folder: Path) -> Register {
  file: Path = "{folder}/register.json"
  saved = io.read(file) catch io.Error { reason: :missing, .. } { return Register.new() }

  // A run that was killed as it saved may have left a register that a power cut would take back.
  io.sync(folder)
  tree = json.decode_saved<Tree>(saved) catch e {
    fail Damaged { file: file.display(), why: "{e}" }
  }

  Register.from_tree(tree)
}

// The register, while other runs that would change it wait.
pub type Locked { folder: Path, lock: io.Lock, pub readonly register: Register }

pub fn lock(folder: Path) -> Locked {
  io.make_folders(folder)
  held = io.lock("{folder}/")
  Locked { folder, lock: held, register: load(folder) }
}

// If `change` fails, nothing is saved.
pub fn update<E>(folder: Path, change: fn(edit Register) fails E) {
  var locked = lock(folder)
  change(edit locked.register)
  locked.save()
}

pub fn Locked.save_outbox(edit self, code: Str, outbox: Outbox) {
  claim if succeeds { io.save returned _ }

  // What's written is the tree of a register in which this artwork has this outbox.
  claim before io.save(_, contents, _) {
    last Register.tree(saved) returned tree
      and saved.has_outbox(code, outbox)
      and contents == json.pretty(json.encode(tree)).bytes + "\n"
  }

  @register.update_outbox(code, (edit saved) => saved = outbox)
  @save()
}

fn Locked.save(self) {
  io.save("{@folder}/register.json", json.pretty(json.encode(@register.tree())) + "\n")
}

// Copies a photo into the data folder, so that it can be sent even if the original is moved.
pub fn keep_photo(folder: Path, original: Path) -> Photo {
  // The digest and the size are those of the whole original, and so is the copy.
  claim if succeeds {
    any io.read(from, _) returned contents {
      from == original
        and result.digest == digest_of(contents)
        and result.size == contents.size
        and any io.save(to, saved, _) returned _ {
          to == photo_path(folder, result.digest) and saved == contents
        }
    }
  }

  contents = io.read(original)
  if contents.is_empty() { fail error.other("{original} is empty, so it isn't a photo") }
  file_name = original.name() else panic("a file that was read has a name")
  name = Line.of(fields.printable(file_name.bytes.utf8_lossy()).replace("\t", "\u{fffd}"))
    else fail error.other("{original} needs a name that isn't blank")

  photo = Photo { name, digest: digest_of(contents), size: contents.size }
  io.make_folders("{folder}/photos")
  io.save(photo_path(folder, photo.digest), contents)
  photo
}

pub fn Locked.read_photo(self, photo: Enclosure) -> List<u8> {
  claim if succeeds { digest_of(result) == photo.digest }

  path = photo_path(@folder, photo.digest)
  contents = io.read(path) catch e {
    fail error.other("the copy of {photo.name} can't be read: {e}")
  }

  if digest_of(contents) != photo.digest {
    fail error.other("the copy of {photo.name} is damaged. Copy the original to {path}")
  }

  contents
}

fn photo_path(folder: Path, digest: Str) -> Path { "{folder}/photos/{digest}" }

fn digest_of(contents: [u8]) -> Text {
  claim result == codec.hex_of(sha256.sha256_of(contents))

  codec.hex(sha256.sha256(contents))
}
