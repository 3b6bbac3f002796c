// Plans a report for a server's size limit, and writes its messages.
import codec
import sha256
import smtp { Attachment, Mail, MailWriter, Mailbox }
import time
import ./fields
import ./outbox { Message, Report }
import ./register { Artwork, Entry, Lender, Photo }
import ./split { Enclosure }
import ./wording

// All that goes into a new report. `entries` are the changes that it tells of, and `replaces` has
// the numbers of the withdrawn reports that they were in.
pub data Draft {
  lender: Lender,
  artwork: Artwork,
  entries: List<Entry>,
  replaces: List<Size> = [],
  number: Size,
  date: time.Date,
  token: Text,
}

pub fn plan(draft: Draft, sender: Mailbox, limit: Size?) -> Report {
  // The report's messages hold each photo of each of its changes once, and no other.
  claim if succeeds {
    result.messages.flat_map(message => message.photos).map(photo => label_of(photo))
      == draft.entries.flat_map(entry => labels_in(entry))
  }

  // It's a new report to this lender, and counts just these changes as reported.
  claim if succeeds {
    result.changes == draft.entries.map(entry => entry.change.number)
      and result.email == draft.lender.email
      and result.token == draft.token
      and not result.is_withdrawn
      and result.messages.size >= 1
      and every message in result.messages { message.status is :unsent }
  }

  // Each message's estimated size is within the limit.
  claim if succeeds and limit is some(most) {
    sizes = estimate(draft, sender)
    result.messages.flat_map(message => message.photos) == sizes.photos
      and every message in result.messages {
        sizes.text_size + message.photos.sum(photo => photo.encoded_size) <= most
      }
  }

  // Photos that fit in one message aren't split.
  claim if succeeds and result.messages.size > 1 {
    sizes = estimate(draft, sender)
    limit is some(most) and sizes.text_size + sizes.photos.sum(photo => photo.encoded_size) > most
  }

  // It's refused just when something can't fit alone, and the refusal lists every such photo.
  claim if estimate(draft, sender) returns sizes {
    fails
      == (limit is some(most) and not split.each_fits_alone(sizes.photos, sizes.text_size, most))
  }

  claim if estimate(draft, sender) returns sizes {
    (fails split.PhotosTooLarge) == (limit is some(most) and sizes.text_size <= most and fails)
  }

  claim if fails split.PhotosTooLarge(refusal) {
    sizes = estimate(draft, sender)
    limit is some(most)
      and refusal.photos
        == sizes.photos.filter(photo => sizes.text_size + photo.encoded_size > most)
  }

  sizes = estimate(draft, sender)
  batches = split.divide(sizes.photos, sizes.text_size, limit)
  report = Report { ..outline(draft), messages: batches.map(batch => Message { photos: batch }) }
  proof flat_map_same(report.messages, message => message.photos, batches, batch => batch)
  report
}

// What tells one photo of a report from another.
spec data Label { name: [u8], digest: [u8], size: Int }

spec fn label_of(photo: Enclosure) -> Label {
  Label { name: photo.name.bytes, digest: photo.digest.bytes, size: photo.file_size }
}

spec fn labels_in(entry: Entry) -> [Label] {
  entry.photos.map(photo => Label {
    name: "change-{entry.change.number}-{photo.name}".bytes,
    digest: photo.digest.bytes,
    size: photo.size,
  })
}

// Returns the report, with no messages yet.
fn outline(draft: Draft) -> Report {
  Report {
    token: draft.token,
    date: draft.date,
    lender: draft.lender.name,
    email: draft.lender.email,
    subject: wording.report_subject(draft.artwork, draft.number),
    text: wording.report_text(
      draft.lender, draft.artwork, draft.number, draft.date, draft.entries, draft.replaces,
    ),
    changes: draft.entries.map(entry => entry.change.number),
    messages: [],
  }
}

// Returns the whole of message `number`, as the server gets it.
pub fn write<E>(
  report: Report,
  number: Size,
  sender: Mailbox,
  now: Moment,
  read_photo: fn(Enclosure) -> List<u8> fails E,
) -> Text {
  require 1 <= number <= report.messages.size

  spec planned = report.messages[number - 1].photos
  spec total = report.messages.size

  // It has its own id, its number and the total, a list of its own photos, and the report's text.
  claim Mail.open_writer.calls.size <= 1
  claim before Mail.open_writer(mail, _, id, _) {
    id == message_id(report.token, number)
      and mail.message_id is none
      and mail.attachments.is_empty()
      and mail.subject == "{report.subject}, message {number} of {total}"
      and mail.text.bytes
        == "This is message {number} of {total}. Photos in this message:\n".bytes
          + wording.listing_of(planned)
          + "\n{report.text}".bytes
  }

  // It attaches each of its planned photos, in order, and no other.
  claim before MailWriter.start_attachment(_, file, _) {
    planned.get(MailWriter.start_attachment.calls.size) is some(photo) and file.name == photo.name
  }

  claim if succeeds { MailWriter.start_attachment.calls.size == planned.size }
  claim never uses MailWriter.add_attachment_data except [MailWriter.start_attachment]

  // The result is what the library wrote, from those headers to the end of the last photo.
  claim if succeeds {
    any Mail.open_writer(mail, _, id, _) returned _ {
      mail.opening_text(now, id).is_prefix_of(result.bytes)
    }
  }

  claim if succeeds {
    any MailWriter.end_mime_parts(_, whole) returned _ { result == whole }
  }

  photos = report.messages[number - 1].photos
  mail = mail_for(report, sender, number, report.messages.size, wording.photo_listing(photos))
  var out = ""
  var writer = mail.open_writer(now, message_id(report.token, number), edit out)
  for photo in photos {
    writer.start_attachment(attachment(photo.name, read_photo(photo)), edit out)
  }

  writer.end_mime_parts(edit out)
  out
}

fn mail_for(report: Report, sender: Mailbox, number: Size, total: Size, listing: Str) -> Mail {
  Mail {
    sender,
    to: [Mailbox { name: report.lender, address: fields.address_of(report.email) }],
    subject: wording.message_subject(report.subject, number, total),
    text: wording.message_text(report.text, number, total, listing),
  }
}

// The id is part of every boundary in a message, so all ids have the same size.
fn message_id(token: Str, number: Size) -> Text {
  claim result == codec.hex_of(sha256.sha256_of(id_source(token, number))[..16])

  codec.hex(sha256.sha256("{token} {number}")[..16])
}

spec fn id_source(token: [u8], number: Int) -> [u8] { token + " " + signed_decimal(number) }

// Two messages have the same id only if they're the same message of reports with the same token, or
// if two different texts have hashes that begin with the same 128 bits.
pub proof fn ids_have_distinct_sources(
  token: Text,
  number: Size,
  other_token: Text,
  other_number: Size,
) {
  require id_source(token, number) == id_source(other_token, other_number)
  claim token == other_token and number == other_number
}

fn attachment(name: Str, take bytes: List<u8>) -> Attachment {
  (_, extension) = name.cut_last('.')
  Attachment { name, media_type: media_type((extension else "").lower_ascii()), bytes }
}

table media_type(extension: Str) -> Str {
  "jpg" or "jpeg" => "image/jpeg"
  "tif" or "tiff" => "image/tiff"
  "png"           => "image/png"
  "gif"           => "image/gif"
  "webp"          => "image/webp"
  "heic"          => "image/heic"
  else            => "application/octet-stream"
}

// A Date header has the same size on every day, so estimates hold whenever the message is sent.
const measuring_time = Moment.epoch()

// A message's estimated size is `text_size`, plus the `encoded_size` of each photo that it holds.
data Estimate { text_size: Size, photos: List<Enclosure> }

fn estimate(draft: Draft, sender: Mailbox) -> Estimate {
  // It counts all of each photo's base64.
  claim if succeeds {
    every photo in result.photos { counts_base64(photo) }
  }

  report = outline(draft)
  photos = enclose_all(draft.entries, sender, is_text_quoted(report, sender))
  Estimate { text_size: text_size(report, sender, photos.size), photos }
}

// Base64 takes four bytes for every three or part of three, and a CR LF for every 57 or part of 57.
spec fn counts_base64(photo: Enclosure) -> Bool {
  photo.encoded_size >= 4 * ((photo.file_size + 2) / 3) + 2 * ((photo.file_size + 56) / 57)
}

// Returns the size of one of this report's messages, apart from what its photos add. The total
// isn't known yet, so this allows for the most that there could be, which is one for each photo.
fn text_size(report: Report, sender: Mailbox, photo_count: Size) -> Size {
  most = max(photo_count, 1)
  listing = if photo_count == 0 { wording.photo_listing([]) } else { "" }
  size_without_photos(mail_for(report, sender, most, most, listing))
}

// The same for one message of a report that has been planned, whose numbers are known.
pub fn planned_text_size(report: Report, number: Size, sender: Mailbox) -> Size {
  size_without_photos(mail_for(report, sender, number, report.messages.size, ""))
}

// Returns true if the report's text goes as quoted-printable, in which an = takes three bytes.
fn is_text_quoted(report: Report, sender: Mailbox) -> Bool {
  size_without_photos(mail_for(report, sender, 1, 1, "="))
    > size_without_photos(mail_for(report, sender, 1, 1, "a"))
}

fn size_without_photos(mail: Mail) -> Size {
  var out = ""
  var writer = mail.open_writer(measuring_time, message_id("", 1), edit out)
  writer.end_mime_parts(edit out)
  out.size
}

fn enclose_all(entries: [Entry], sender: Mailbox, is_quoted: Bool) -> List<Enclosure> {
  claim if succeeds {
    result.map(photo => label_of(photo)) == entries.flat_map(entry => labels_in(entry))
      and every photo in result { counts_base64(photo) }
  }

  var enclosures = List<Enclosure>()
  for at, entry in entries {
    for index, photo in entry.photos {
      invariant enclosures.map(held => label_of(held))
        == entries[..at].flat_map(done => labels_in(done)) + labels_in(entry)[..index]

      enclosures.push(enclose(wording.attachment_name(entry, photo), photo, sender, is_quoted))
    }
  }

  enclosures
}

// A photo adds its line in the text, its part's headers and its base64.
fn enclose(name: Str, photo: Photo, sender: Mailbox, is_quoted: Bool) -> Enclosure {
  line = wording.listing_line(name, photo.size)
  line_size = if is_quoted { smtp.quoted_printable(line).size } else { line.size + "\r".size }
  encoded_size = line_size + part_headers_size(name, sender) + split.base64_size(photo.size)
  Enclosure { name, digest: photo.digest, file_size: photo.size, encoded_size }
}

fn part_headers_size(name: Str, sender: Mailbox) -> Size {
  var out = ""
  var writer =
    Mail { sender, subject: "", text: "" }.open_writer(measuring_time, message_id("", 1), edit out)
  out.clear()
  writer.start_attachment(attachment(name, []), edit out)
  out.size
}
