// What a report and its messages say.
import time
import ./fields
import ./register { Artwork, Entry, Lender, Photo }
import ./split { Enclosure }

pub fn report_subject(artwork: Artwork, number: Size) -> Text {
  "Condition report {number}: {artwork.title} ({artwork.code})"
}

pub fn report_text(
  lender: Lender,
  artwork: Artwork,
  number: Size,
  date: time.Date,
  entries: [Entry],
  replaces: [Size],
) -> Text {
  var text = "Condition report {number}, {date}\n"
  text.add("Artwork: {artwork.title} (our number {artwork.code})\nLender:  {lender.name}\n")
  for earlier in replaces {
    text.add("This replaces report {earlier}, which couldn't be sent in full.\n")
  }

  for entry in entries {
    text.add("\n{describe_change(entry)}")
    for photo in entry.photos {
      text.add("  Photo: {sized(attachment_name(entry, photo), photo.size)}\n")
    }
  }

  text
}

// Two changes may each have an IMG_0001.jpg, so a photo is sent under its change's number too.
pub fn attachment_name(entry: Entry, photo: Photo) -> Text {
  "change-{entry.change.number}-{photo.name}"
}

pub fn describe_change(entry: Entry) -> Text {
  finding = entry.change.finding
  var text = "Change {entry.change.number}, noticed {finding.noticed}\n"
  text.add("  What:  {finding.description}\n  Where: {finding.location}\n")
  for index, line in entry.change.note.lines() {
    label = if index == 0 { "Note:" } else { "" }
    text.add("  {label.pad_end(6)} {fields.printable(line)}".trim_end() + "\n")
  }

  text
}

pub fn sized(name: Str, size: Size) -> Text { "{name} ({size.with_commas()} bytes)" }

pub fn message_subject(report_subject: Str, number: Size, total: Size) -> Text {
  "{report_subject}, message {number} of {total}"
}

// `listing` is the message's `photo_listing`.
pub fn message_text(report_text: Str, number: Size, total: Size, listing: Str) -> Text {
  "This is message {number} of {total}. Photos in this message:\n{listing}\n{report_text}"
}

pub fn photo_listing(photos: [Enclosure]) -> Text {
  claim result.bytes == listing_of(photos)

  if photos.is_empty() { return "  none\n" }
  photos.map(photo => listing_line(photo.name, photo.file_size)).join("")
}

pub spec fn listing_of(photos: [Enclosure]) -> [u8] {
  if photos.is_empty() { return "  none\n" }
  photos.flat_map(
    photo => "  {photo.name} (".bytes + decimal_with_commas(photo.file_size) + " bytes)\n"
  )
}

// The report's text has these same words. So this line never changes which encoding a message's
// text needs, which the estimate of its size relies on.
pub fn listing_line(name: Str, size: Size) -> Text { "  {sized(name, size)}\n" }
