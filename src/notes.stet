// Longer notes, which the registrar writes in her own editor.
import error
import io
import sockets
import unicode
import user
import uuid
import ./store

// The register isn't locked while the editor is open, since that may be for hours.
pub fn write(folder: Path, code: Str, number: Size) {
  // The note is on disk before there's any wait for the register.
  claim before store.lock(_) {
    last edited returned written
      and last io.save(_, kept, _) returned _
      and kept == "{written}\n".bytes
  }

  // That copy stays until the register has been saved.
  claim before io.remove(_, _) { store.update returned _ }

  was = store.load(folder).note(code, number)
  note = edited(was)

  // The editor's file is gone by now, and a `send` may hold the register for minutes.
  spare: Path = "{folder}/unsaved-note-{uuid.v4(Random.bytes(16))}.txt"
  _ = sockets.until_signal([:int], 5s, () => {
    io.save(spare, "{note}\n")
    store.update(folder, (edit register) => register.replace_note(code, number, was, note))
  }) catch e {
    io.print_error("Your note wasn't saved. Here it is:\n{note}")
    fail e
  }

  io.remove(spare)
}

fn edited(note: Str) -> Text {
  match user.any_editor(if note.is_empty() { "" } else { "{note}\n" }, io.temp_folder(), ".txt") {
    :saved(text) => unicode.trim(text.lines().join("\n"))
    :no_editor => fail error.other("set EDITOR or VISUAL to the editor that you write notes in")
    :failed(_) => fail error.other("the editor failed, so the note is unchanged")
    :draft_left(draft, _) => {
      fail error.other("the editor failed, so the note is unchanged, but your draft is in {draft}")
    }
  }
}
