import ./fields { Line }
import ./register { Change, Finding }

fn registrar() -> Mailbox {
  Mailbox { name: "Ann Lee", address: smtp.Address.parse("ann@city.example") else panic("valid") }
}

fn draft_of(title: Line, note: Str, photos: [Photo]) -> Draft {
  date = time.Date.of(2027, 1, 5) else panic("valid")
  finding = Finding { noticed: date, description: "New crack", location: "Lower left" }
  Draft {
    lender: Lender { name: "Tate", email: "tom@tate.example" },
    artwork: Artwork { code: "L1", title },
    entries: [Entry { change: Change { number: 4, finding, note }, photos: copy photos }],
    number: 2,
    date,
    token: "token",
  }
}

fn messages_of(report: Report, now: Moment) -> List<Text> {
  List.filled_by(report.messages.size, index => {
    write(report, index + 1, registrar(), now, photo => List.filled(photo.file_size, u8('x')))
  })
}

test "a message has its number, its own photos and the whole report" {
  photos = [
    Photo { name: "a.jpg", digest: "", size: 3000 },
    Photo { name: "b.PNG", digest: "", size: 300 },
  ]
  report = plan(draft_of("Vase", "About 3 mm.\n\nStable.", photos), registrar(), 5200)
  [_, second] = messages_of(report, Moment.epoch()) else panic("there should be two messages")
  expect second.contains("\r\nSubject: Condition report 2: Vase (L1), message 2 of 2\r\n")
  expect second.contains("image/png") and not second.contains("image/jpeg")
  expect second.replace("\r\n", "\n").contains("""
    This is message 2 of 2. Photos in this message:
      change-4-b.PNG (300 bytes)

    Condition report 2, 2027-01-05
    Artwork: Vase (our number L1)
    Lender:  Tate

    Change 4, noticed 2027-01-05
      What:  New crack
      Where: Lower left
      Note:  About 3 mm.

             Stable.
      Photo: change-4-a.jpg (3,000 bytes)
      Photo: change-4-b.PNG (300 bytes)

    """)
}

// Any text makes a line, so that every generated one is used.
fn line_of(text: Str) -> Line { "{fields.printable(text).replace("\t", " ")}x" }

type SmallSize = Int where 1 <= it <= 3000
type Day = Int where 0 <= it <= 40

fn photos_of(files: [(Text, SmallSize)]) -> List<Photo> {
  files.map(((name, size)) => Photo { name: line_of(name), digest: "", size })
}

test "each message is within the limit, whatever its words and its date" (
  title: Text,
  note: Text,
  files: List<(Text, SmallSize)>,
  room: u16,
  day: Day,
) {
  draft = draft_of(line_of(title), note, photos_of(files))
  whole = plan(draft, registrar(), none)
  photos = whole.messages[0].photos

  // Try the tightest limit that's accepted too, since a loose one would hide a low estimate.
  tightest = text_size(whole, registrar(), photos.size)
    + (photos.map(photo => photo.encoded_size).max() else 0)
  limit = tightest + each(0, Int(room))
  report = plan(draft, registrar(), limit)
  expect report.messages.flat_map(message => message.photos).map(photo => photo.file_size)
    == files.map(file => file.1)
  for message in messages_of(report, Moment.epoch() + 24h * day) {
    expect message.size <= limit

    // A bare CR or LF would grow on its way to the server.
    expect message.ends_with("\r\n")
      and message.count("\r\n") == message.count("\n")
      and message.count("\r\n") == message.count("\r")
  }
}

test "the estimate is close, so a photo that fits isn't refused" (size: SmallSize) {
  draft = draft_of(each("Vase", "Étude"), "", [
    Photo { name: each("a.jpg", "été.jpg"), digest: "", size },
  ])
  actual = messages_of(plan(draft, registrar(), none), measuring_time)[0].size
  expect plan(draft, registrar(), actual).messages.size == 1
  expect plan(draft, registrar(), actual - 1) fails split.PhotosTooLarge { .. }
}

// Expects the report to go as one message at a limit of just that message's size, and not below it.
fn expect_exact_estimate(draft: Draft) {
  actual = messages_of(plan(draft, registrar(), none), Moment.epoch())[0].size
  expect plan(draft, registrar(), actual).messages.size == 1
  tighter = plan(draft, registrar(), actual - 1) catch _ { return }
  expect tighter.messages.size > 1
}

// Quoted-printable would lengthen these names, but a text that's all ASCII is sent as it is.
test "a photo's name is measured in the encoding that its message has" {
  name = each("a=b=c.jpg", "a=_b.jpg", "{"long ".repeat(40)}.jpg", "é=é.jpg")
  note = each("", "Écaillage", "x".repeat(1000), "Content-Transfer-Encoding: quoted-printable")
  expect_exact_estimate(draft_of("Vase", note, [
    Photo { name: line_of(name), digest: "", size: 9 },
  ]))
}

// Random text is seldom all ASCII, so these words are made of pieces that matter to an encoding.
table Piece  | text: Str {
  word       | "crack"
  space      | " "
  equals     | "="
  underscore | "_"
  question   | "?"
  quote      | "\""
  long       | "a-run-of-letters-that-takes-up-half-a-line"
  accent     | "é"
}

type Words = List<Piece> where it.size <= 5
type FewFiles = List<(Words, SmallSize)> where it.size <= 9

fn text_of(words: [Piece]) -> Text { words.map(piece => piece.text).join("") }

test "with fewer than ten photos the estimate is exact, whatever the words" (
  title: Words,
  note: Words,
  files: FewFiles,
) {
  photos = photos_of(files.map(((name, size)) => (text_of(name), size)))
  expect_exact_estimate(draft_of(line_of(text_of(title)), text_of(note), photos))
}

test "there is room for message numbers that have several digits" {
  photos = List.filled(each(9, 10, 101), Photo { name: "a.jpg", digest: "", size: 900 })
  draft = draft_of(each("Vase", "Étude"), "", photos)
  whole = plan(draft, registrar(), none)
  limit = text_size(whole, registrar(), photos.size) + whole.messages[0].photos[0].encoded_size
  messages = messages_of(plan(draft, registrar(), limit), measuring_time)
  expect messages.size == photos.size and messages.all(message => message.size <= limit)
}

// "10 of 10" has two more digits than "1 of 1", in both the text and the subject. That may fold a
// plain subject, which takes a CR LF. In an encoded one it may take four more bytes of base64, and
// another encoded word, which takes 15.
test "with ten photos the estimate is never under, and is only over by the digits" {
  (word, most_over) = each(("a", 2 + 2 + 2), ("a ", 2 + 2 + 2), ("é", 2 + 4 + 15))
  photos = List.filled(10, Photo { name: "a=b.jpg", digest: "", size: 9 })
  whole = plan(draft_of(line_of(word.repeat(each(0..80))), "", photos), registrar(), none)
  estimate =
    text_size(whole, registrar(), 10) + whole.messages[0].photos.sum(photo => photo.encoded_size)
  expect 0 <= estimate - messages_of(whole, Moment.epoch())[0].size <= most_over
}
