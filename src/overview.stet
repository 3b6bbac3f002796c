// What the registrar sees of the register.
import unicode
import ./outbox { Report }
import ./register { ArtworkFile, Entry, Lender, Tree }
import ./wording

// Lists each lender, with its artworks below it.
pub fn all_loans(tree: Tree) -> Text {
  var text = ""
  for file in tree.lenders {
    text.add("{file.lender.name} <{file.lender.email}>\n")
    rows: List<List<Text>> =
      file.artworks.map(loan => ["  {loan.artwork.code}", loan.artwork.title, summary(loan)])
    text.add(unicode.format_table(rows, []))
  }

  text
}

fn summary(file: ArtworkFile) -> Text {
  var owed = List<Text>()
  for index, report in file.artwork.outbox.reports {
    if report.progress() is :unfinished { owed.push("report {index + 1} is unfinished") }
  }

  waiting = file.waiting_entries().size
  if waiting > 0 {
    owed.push("{waiting.with_noun("change", "changes")} to send")
  }

  if owed.is_empty() { "nothing to send" } else { owed.join(", ") }
}

pub fn one_loan(lender: Lender, file: ArtworkFile) -> Text {
  outbox = file.artwork.outbox
  var text = "{file.artwork.code}: {file.artwork.title}\nLent by {lender.name} <{lender.email}>\n"
  for entry in file.entries {
    text.add("\n{describe_entry(entry, outbox.report_of(entry.change.number))}")
  }

  for index, report in outbox.reports { text.add("\n{describe_report(report, index + 1)}") }
  text
}

fn describe_entry(entry: Entry, report: Size?) -> Text {
  var text = wording.describe_change(entry)
  for photo in entry.photos {
    text.add("  Photo: {wording.sized(photo.name, photo.size)}\n")
  }

  text.add(
    if report is some(number) { "  In report {number}.\n" } else { "  Waiting to be sent.\n" }
  )
  text
}

fn describe_report(report: Report, number: Size) -> Text {
  var text = "Report {number}, {report.date}, to {report.email}: {report.progress().name}\n"
  for index, message in report.messages {
    names = message.photos.map(photo => photo.name).join(", ")
    text.add("  Message {index + 1} of {report.messages.size}, {message.status.name}: ")
    text.add(if names.is_empty() { "no photos\n" } else { "{names}\n" })
  }

  text
}
