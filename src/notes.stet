// Longer notes, which the registrar writes in her own editor.
import error
import io
import unicode
import user
import ./store

// The register isn't locked while the editor is open, since that may be for hours.
pub fn write(folder: Path, code: Str, number: Size) {
  // The note is on disk before there's any wait for the register.
  claim before store.lock(_) {
    last edited returned written
      and last io.save(_, kept, _) returned _
      and kept == "{written}\n".bytes
  }

  was = store.load(folder).note(code, number)
  note = edited(was)
  store.update(folder, (edit register) => register.replace_note(code, number, was, note)) catch e {
    // The editor's file is gone by now, so this is the only copy.
    io.print_error("Your note wasn't saved. Here it is:\n{note}")
    fail e
  }
}

fn edited(note: Str) -> Text {
  match user.any_editor(if note.is_empty() { "" } else { "{note}\n" }, io.temp_folder(), ".txt") {
    :saved(text) => unicode.trim(text.lines().join("\n"))
    :no_editor => fail error.other("set EDITOR or VISUAL to the editor that you write notes in")
    :failed(_) => fail error.other("the editor failed, so the note is unchanged")
    :draft_left(draft, _) => {
      fail error.other("the editor failed, so the note is unchanged, but your draft is in {draft}")
    }
  }
}
