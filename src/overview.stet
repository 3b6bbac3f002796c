// What the registrar sees of the register.
import unicode
import ./register { ArtworkFile, Entry, Lender, Tree }
import ./wording

// Lists each lender, with its artworks below it.
pub fn all_loans(tree: Tree) -> Text {
  var text = ""
  for file in tree.lenders {
    text.add("{file.lender.name} <{file.lender.email}>\n")
    rows: List<List<Text>> =
      file.artworks.map(loan => ["  {loan.artwork.code}", loan.artwork.title])
    text.add(unicode.format_table(rows, []))
  }

  text
}

pub fn one_loan(lender: Lender, file: ArtworkFile) -> Text {
  var text = "{file.artwork.code}: {file.artwork.title}\nLent by {lender.name} <{lender.email}>\n"
  for entry in file.entries { text.add("\n{describe_entry(entry)}") }
  text
}

fn describe_entry(entry: Entry) -> Text {
  photos = entry.photos.map(photo => "  Photo: {wording.sized(photo.name, photo.size)}\n")
  wording.describe_change(entry) + photos.join("")
}
