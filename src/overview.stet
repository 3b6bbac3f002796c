// What the registrar sees of the register.
import unicode
import ./register { Tree }

// Lists each lender, with its artworks below it.
pub fn all_loans(tree: Tree) -> Text {
  var text = ""
  for file in tree.lenders {
    text.add("{file.lender.name} <{file.lender.email}>\n")
    rows: List<List<Text>> =
      file.artworks.map(loan => ["  {loan.artwork.code}", loan.artwork.title])
    text.add(unicode.format_table(rows, []))
  }

  text
}
