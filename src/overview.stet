// What the registrar sees of the register.
import printf
import unicode
import ./register { ArtworkFile, Entry, Lender, Tree }

// Lists each lender, with its artworks below it.
pub fn all_loans(tree: Tree) -> Text {
  var text = ""
  for file in tree.lenders {
    text.add("{file.lender.name} <{file.lender.email}>\n")
    rows: List<List<Text>> =
      file.artworks.map(loan => ["  {loan.artwork.code}", loan.artwork.title])
    text.add(unicode.format_table(rows, []))
  }

  text
}

pub fn one_loan(lender: Lender, file: ArtworkFile) -> Text {
  var text = "{file.artwork.code}: {file.artwork.title}\nLent by {lender.name} <{lender.email}>\n"
  for entry in file.entries { text.add("\n{describe_entry(entry)}") }
  text
}

fn describe_entry(entry: Entry) -> Text {
  finding = entry.change.finding
  var text = "Change {entry.change.number}, noticed {finding.noticed}\n"
  text.add("  What:  {finding.description}\n  Where: {finding.location}\n")
  for index, line in entry.change.note.lines() {
    label = if index == 0 { "Note:" } else { "" }
    shown = printf.replace_control_chars(line.replace("\t", " "))
    text.add("  {label.pad_end(6)} {shown}".trim_end() + "\n")
  }

  for photo in entry.photos {
    text.add("  Photo: {photo.name} ({photo.size.with_commas()} bytes)\n")
  }

  text
}
