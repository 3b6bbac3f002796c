import codec
import sha256
import tasks
import server/scenarios { read_file, remove_file, run_command, write_file }
import ./fake_server { Ending, FakeServer, Letter, MailServer }
import ./scene { crack, output_of, refusal_of, with_loan }

with MailServer = FakeServer.new()

fn contents_of(name: Str, size: Size) -> Text { name.repeat(size).first_bytes(size) }

// Records one change with these photos, which are named 1.jpg, 2.jpg and so on.
fn record_photos(sizes: [Size]) {
  names = List.filled_by(sizes.size, index => "{index + 1}.jpg")
  for index, name in names { write_file(name, contents_of(name, sizes[index])) }
  _ = output_of("{crack} {names.join(" ")}")
}

// Runs `scene` with a change waiting that takes three messages.
fn with_three_messages(scene: fn()) {
  with_loan(() => {
    MailServer.set_limit(5000)
    record_photos([2000, 1000, 900, 2000])
    scene()
  })
}

fn between(text: Str, before: Str, after: Str) -> Str {
  (_, some(rest)) = text.cut_text(before) else panic("it should have {before}")
  rest.cut_text(after).0
}

// Returns the name and the contents of each attachment.
fn attachments_in(letter: Letter) -> List<(Text, Text)> {
  parts = letter.text.split_text("\r\n--=_")
    .filter(part => part.contains("Content-Disposition: attachment"))
  parts.map(part => {
    bytes = codec.from_base64(between(part, "\r\n\r\n", "--")) else panic("it should be base64")
    ("{between(part, `filename="`, `"`)}", bytes.utf8_lossy())
  })
}

// Says which message each letter in the inbox is, as in "1: 2 of 3".
fn arrived() -> List<Text> {
  MailServer.inbox().map(letter => {
    "{between(letter.text, "Condition report ", ":")}: {between(letter.text, "This is message ", ".")}"
  })
}

const all_three: List<Text> = ["1: 1 of 3", "1: 2 of 3", "1: 3 of 3"]

test "a report is split, and is sent only once" with scenarios {
  with_three_messages(() => {
    expect output_of("send L1") == """
      Sent report 1, message 1 of 3, with 1 photo, to ines@nord.example.
      Sent report 1, message 2 of 3, with 2 photos, to ines@nord.example.
      Sent report 1, message 3 of 3, with 1 photo, to ines@nord.example.
      Musée Nord has had every change to L1.

      """
    expect output_of("send L1") == "Musée Nord has had every change to L1.\n"
    expect arrived() == all_three
      and MailServer.inbox().all(letter => letter.to == "ines@nord.example")
  })
}

fn message_ids() -> List<Text> {
  MailServer.inbox().map(letter => "{between(letter.text, "\r\nMessage-ID: <", ">")}")
}

// A mailbox may drop a message whose id it has seen, and its photos with it.
test "no two messages have the same id" with scenarios {
  with_three_messages(() => {
    // A report is cut short, and replaced by one with the same photos.
    MailServer.set_endings([:accept, :accept, :defer])
    _ = refusal_of("send L1") + output_of("withdraw L1 1") + output_of("send L1")
    _ = output_of(crack) + output_of("send L1")

    // Another artwork has the same report and message numbers, and so does another register.
    for (folder, code) in [("data", "L2"), ("other", "L1")] {
      for command in [
        "lender 'Musée Nord' ines@nord.example",
        "artwork {code} --title 'Harbour at Dusk' --lender 'Musée Nord'",
        crack.replace("L1", code),
        "send {code}",
      ] {
        _ = output_of("CONDITION_DATA={folder} {command}")
      }
    }

    expect message_ids().size == 8 and Set.of(message_ids()).size == 8
  })
}

// If the lender was wrong to say that it was lost, its mailbox can still tell that it's a repeat.
test "a message that's sent again keeps its id" with scenarios {
  with_three_messages(() => {
    MailServer.set_endings([:accept, :accept_and_hang_up])
    _ = refusal_of("send L1") + output_of("settle L1 1 2 lost") + output_of("send L1")
    expect arrived() == ["1: 1 of 3", "1: 2 of 3", "1: 2 of 3", "1: 3 of 3"]
    expect message_ids()[1] == message_ids()[2] and Set.of(message_ids()).size == 3
  })
}

type PhotoSize = Int where 1 <= it <= 4000
type PhotoSizes = List<PhotoSize> where it.size <= 12
type Limit = Int where 0 <= it <= 9000

// The fake server checks each message's size.
test "every photo arrives once, in numbered messages, or nothing is sent" (
  sizes: PhotoSizes,
  limit: Limit,
) with scenarios {
  with_loan(() => {
    MailServer.set_limit(limit)
    record_photos(sizes.map(size => Size(size)))
    if run_command("send L1").exit_code != 0 {
      expect MailServer.inbox().is_empty()

      // Base64 adds less than two fifths, and the rest of a message is shorter than this.
      expect limit > 0 and (sizes.max() else 0) * 7 / 5 + 1100 + 50 * sizes.size > limit
      return
    }

    inbox = MailServer.inbox()
    expect arrived() == List.filled_by(inbox.size, index => "1: {index + 1} of {inbox.size}")
    expect Set.of(message_ids()).size == inbox.size
    expected = List.filled_by(
      sizes.size,
      index => ("change-1-{index + 1}.jpg", contents_of("{index + 1}.jpg", sizes[index])),
    )
    expect inbox.flat_map(attachments_in).sorted() == expected.sorted()
    for letter in inbox {
      listed = between(letter.text, "Photos in this message:\r\n", "\r\n\r\n")
        .lines()
        .filter(line => line != "  none")
      expect listed.map(line => "{between(line, "  ", " (")}")
        == attachments_in(letter).map(file => file.0)
      expect letter.text.contains("What:  New crack\r\n  Where: Lower left\r\n")
    }
  })
}

test "photos that are too large are named, and nothing goes until they're taken out"
    with scenarios {
  with_loan(() => {
    MailServer.set_limit(5000)
    record_photos([4000, 100, 9000])
    expect refusal_of("send L1") == """
      change-1-1.jpg (4,000 bytes) is too large even alone. Its message would be 6,538 bytes.
      condition: change-1-3.jpg (9,000 bytes) is too large even alone. Its message would be 13,376 bytes.
      condition: the report wasn't sent. The server's limit is 5,000 bytes. Detach those photos, or use another server.
      """
    expect arrived() == [] and output_of("show L1").contains("3.jpg (9,000 bytes)")
    _ = output_of("detach L1 1 1.jpg") + output_of("detach L1 1 3.jpg") + output_of("send L1")
    expect arrived() == ["1: 1 of 1"]
  })
}

test "a later report has only the later changes, and what was reported can't be altered"
    with scenarios {
  with_loan(() => {
    _ = output_of("{crack} a.jpg") + output_of("send L1")
    edit_command = each("attach L1 1 b.png", "detach L1 1 a.jpg", "discard L1 1", "note L1 1")
    expect refusal_of(edit_command) == "that change went out in report 1, so record a new one"
    _ = output_of("record L1 --what Dent --where Frame") + output_of("send L1")
    expect arrived() == ["1: 1 of 1", "2: 1 of 1"]
    expect MailServer.inbox()[1].text.contains("Dent")
      and not MailServer.inbox()[1].text.contains("crack")
  })
}

test "a report that was cut short goes on as it began, though the limit and the address changed"
    with scenarios {
  with_three_messages(() => {
    MailServer.set_endings([:accept, :defer])
    expect refusal_of("send L1").contains("try later")
    MailServer.set_limit(0)
    _ = output_of("lender 'Musée Nord' new@nord.example") + output_of(crack) + output_of("send L1")
    expect arrived() == all_three + ["2: 1 of 1"]
    expect MailServer.inbox().map(letter => between(letter.to, "", "@"))
      == ["ines", "ines", "ines", "new"]
  })
}

test "a report that no longer fits is stopped, and can be replaced" with scenarios {
  with_loan(() => {
    MailServer.set_limit(5000)
    record_photos([1000, 1000, 1000, 1000])
    MailServer.set_endings([:accept, :defer])
    _ = refusal_of("send L1")
    MailServer.set_limit(3000)
    expect refusal_of("send L1").starts_with("message 2 of report 1 is too large now")
    expect output_of("withdraw L1 1") == "Withdrew report 1. Its changes will go in the next one.\n"
    expect output_of("list").ends_with("Dusk  1 change to send\n")
    _ = output_of("send L1")
    expect arrived() == ["1: 1 of 2", "2: 1 of 4", "2: 2 of 4", "2: 3 of 4", "2: 4 of 4"]
    expect MailServer.inbox()[1..].all(letter => letter.text.contains("This replaces report 1,"))
    expect output_of("show L1").contains("ines@nord.example: withdrawn\n")
  })
}

test "a photo that no longer fits even alone is named, before the report is withdrawn"
    with scenarios {
  with_loan(() => {
    MailServer.set_limit(9000)
    record_photos([5000, 1500, 5000])
    MailServer.set_endings([:accept, :defer])
    _ = refusal_of("send L1")
    MailServer.set_limit(5000)
    expect refusal_of("send L1").contains("change-1-3.jpg (5,000 bytes) is too large even alone")
    expect arrived() == ["1: 1 of 3"]

    MailServer.set_limit(9000)
    _ = output_of("send L1")
    expect arrived() == all_three
  })
}

type FewSizes = List<PhotoSize> where 1 <= it.size <= 5
type Slack = Int where -2 <= it <= 2

// A first report, which all arrives, shows how large each photo's message is. The limit then drops
// to about the size of one of them, partway through a second report that's just like it.
test "the rest of a report goes if it fits, or else just the photos that can't are named" (
  sizes: FewSizes,
  choice: Size,
  slack: Slack,
) with scenarios {
  with_loan(() => {
    // No two of these fit in one message.
    large: List<Size> = [8000] + sizes.map(size => Size(size + 5000))
    MailServer.set_limit(14_000)
    record_photos(large)
    _ = output_of("send L1")
    needed = MailServer.inbox()[1..].map(letter => letter.text.size)
    expect needed.size == sizes.size

    record_photos(large)
    MailServer.set_endings([:accept, :defer])
    _ = refusal_of("send L1")
    limit = needed[choice % needed.size] + slack
    MailServer.set_limit(limit)
    ran = run_command("send L1")
    for index, size in needed {
      expect ran.stderr.contains("change-2-{index + 2}.jpg") == (size > limit)
    }

    does_fit = needed.all(size => size <= limit)
    expect (ran.exit_code == 0) == does_fit and not ran.stderr.contains("change-2-1.jpg")
    expect arrived().size == large.size + if does_fit { large.size } else { 1 }
  })
}

test "a report that was refused from the start can be corrected and planned again" with scenarios {
  with_three_messages(() => {
    _ = output_of("lender 'Musée Nord' nobody@nord.example")
    expect refusal_of("send L1").contains("no such user")
    _ = output_of("lender 'Musée Nord' ines@nord.example")
    MailServer.set_endings([:defer])
    expect refusal_of("send L1").contains("try later")
    MailServer.set_limit(0)
    _ = output_of("attach L1 1 a.jpg") + output_of("send L1")
    expect arrived() == ["1: 1 of 1"]
  })
}

test "a photo whose copy is damaged stops the whole report" with scenarios {
  with_three_messages(() => {
    copy_path = "data/photos/{codec.hex(sha256.sha256(contents_of("4.jpg", 2000)))}"
    if each(true, false) { remove_file(copy_path) } else { write_file(copy_path, "x") }
    expect refusal_of("send L1").starts_with("the copy of change-1-4.jpg") and arrived() == []
  })
}

test "a register that has lost count of its changes can't hide a new one" with scenarios {
  with_loan(() => {
    _ = output_of(crack) + output_of("send L1")
    saved = read_file("data/register.json") else panic("it was saved")
    write_file("data/register.json", saved.replace(`"changes_recorded": 1,`, ""))
    expect refusal_of(crack).starts_with("the register is damaged")
  })
}

test "a missing or wrong setting is explained" with scenarios {
  with_three_messages(() => {
    expect refusal_of("SMTP_SERVER= send L1", 2).contains("SMTP_SERVER")
    expect refusal_of("SMTP_SERVER=127.0.0.1:1 send L1")
      .starts_with("the mail server can't be reached")
    expect refusal_of("SMTP_USER=ann SMTP_PASSWORD=x send L1", 2).contains("never sent without TLS")
    expect refusal_of("SMTP_TLS=starttls send L1").contains("TLS") and arrived() == []
  })
}

test "a message that got no answer waits for the lender's word" with scenarios {
  with_three_messages(() => {
    ending = each(Ending.hang_up, :accept_and_hang_up, :accept_and_stall, :accept_and_say("what?"))
    MailServer.set_endings([:accept, ending])
    question = "message 2 of report 1 may or may not have arrived. Ask the lender, and then run this with received or lost at its end: condition settle L1 1 2"
    expect refusal_of("send L1").ends_with(question)
    expect output_of("list").ends_with("report 1 is unfinished\n")
    expect output_of("show L1").ends_with("""
      ines@nord.example: unfinished
        Message 1 of 3, received: change-1-1.jpg
        Message 2 of 3, unconfirmed: change-1-2.jpg, change-1-3.jpg
        Message 3 of 3, unsent: change-1-4.jpg

      """)

    // The other messages don't wait for it.
    expect refusal_of("send L1") == question and arrived().last() == "1: 3 of 3"
    expect refusal_of("settle L1 1 1 lost") == "message 1 of report 1 isn't waiting to be settled"

    answer = if ending is :hang_up { "lost" } else { "received" }
    expect output_of("settle L1 1 2 {answer}")
      == "Recorded that message 2 of report 1 was {answer}.\n"
    _ = output_of("send L1")
    expect arrived().sorted() == all_three
    expect output_of("show L1").contains("ines@nord.example: received\n")
    expect output_of("list").ends_with("nothing to send\n")
  })
}

// Does as the registrar would after a failure, with a lender that answers truthfully.
fn settle_and_send() {
  for number in 1..=3 {
    shown = output_of("show L1")
    has_arrived = arrived().has("1: {number} of 3")
    expect has_arrived or not shown.contains("Message {number} of 3, received")
    if shown.contains("Message {number} of 3, unconfirmed") {
      _ = output_of("settle L1 1 {number} {if has_arrived { "received" } else { "lost" }}")
    }
  }

  _ = output_of("send L1")
}

test "whatever fails, the lender ends up with each message once" with scenarios {
  with_three_messages(() => {
    MailServer.set_endings(if each(true, false) { [] } else { [:accept, :defer] })
    ran = simulate(() => run_command("send L1"))
    expect ran.exit_code != 0 or arrived() == all_three

    // Trying again without asking the lender is safe too.
    _ = run_command("send L1")
    settle_and_send()
    expect arrived().sorted() == all_three
  })
}

test "two people can send while a third records a change" with scenarios {
  with_three_messages(() => {
    commands = ["send L1", "send L1", "record L1 --what Dent --where Frame"]
    _ = simulate(only: [], () => tasks.map_index(3, index => output_of(commands[index])))
    _ = output_of("send L1")

    // The dent was either in time for the first report, or is in a second.
    with_dent = MailServer.inbox().count(letter => letter.text.contains("Dent"))
    expect (arrived(), with_dent) == (all_three, 3)
      or (arrived(), with_dent) == (all_three + ["2: 1 of 1"], 1)
  })
}

// The rest of this file tries any run of commands, and judges it by the lenders' mailboxes alone.
table Loan | code: Str | email: Str {
  harbour  | "L1"      | "ines@nord.example"
  vase     | "L2"      | "tom@tate.example"
}

type Name = a | b | c
type Number = Int where 1 <= it <= 3

// These limits take no photo, one, two and all of them.
table Room | limit: Size {
  tiny     | 2000
  small    | 4900
  medium   | 7200
  no_limit | 0
}

table Trouble | ending: Ending {
  no_trouble  | :accept
  refused     | :defer
  lost        | :hang_up
  unanswered  | :accept_and_hang_up
}

type Action =
  | record(with_photos: Bool)
  | attach(change: Number, Name)
  | detach(change: Number, Name)
  | discard(change: Number)
  | send(Room, first: Trouble, second: Trouble)
  | settle
  | withdraw(report: Number)

type Steps = List<(Loan, Action)> where it.size <= 16

// `photos` has the contents of each, by its name. `is_fresh` is true until there's been a `send`.
data ModelChange { loan: Loan, number: Size, photos: Map<Text, Text>, is_fresh: Bool = true }

data Model {
  changes: List<ModelChange> = [],
  recorded: Map<Text, Int> = Map(),
  photo_count: Int = 0,
}

// Writes a photo that's unlike any other, and returns its contents.
fn Model.take_photo(edit self, name: Str) -> Text {
  @photo_count += 1
  contents = contents_of("photo {@photo_count}.", 1500)
  write_file(name, contents)
  contents
}

// Runs a command that alters a change, and returns the change's position if it was altered.
fn Model.alter(
  self,
  loan: Loan,
  number: Size,
  command: Str,
  is_fair: fn(ModelChange) -> Bool,
) -> Size? {
  at = @changes.find_where(
    change => change.loan == loan and change.number == number and is_fair(change)
  )
  if run_command(command).exit_code != 0 {
    expect not (at is some(found) and @changes[found].is_fresh)
    return none
  }

  expect at is not none
  at
}

fn Model.run(edit self, loan: Loan, action: Action) {
  code = loan.code
  match action {
    :record(with_photos) => {
      names: List<Text> = if with_photos { ["a", "b", "c"] } else { [] }
      var photos = Map<Text, Text>()
      for name in names { photos[name] = @take_photo(name) }
      @recorded.increment(code)
      number = @recorded[code]
      expect output_of("record {code} --what Dent --where Frame {names.join(" ")}")
        .starts_with("Recorded change {number},")
      @changes.push(ModelChange { loan, number, photos })
    }
    :attach(number, photo) => {
      contents = @take_photo(photo.name)
      command = "attach {code} {number} {photo.name}"
      at = @alter(loan, number, command, change => not change.photos.has(photo.name)) else return
      @changes[at].photos[photo.name] = contents
    }
    :detach(number, photo) => {
      command = "detach {code} {number} {photo.name}"
      at = @alter(loan, number, command, change => change.photos.has(photo.name)) else return
      _ = @changes[at].photos.swap_remove(photo.name)
    }
    :discard(number) => {
      at = @alter(loan, number, "discard {code} {number}", _ => true) else return
      _ = @changes.remove(at)
    }
    :send(room, first, second) => {
      MailServer.set_limit(room.limit)
      MailServer.set_endings([first.ending, second.ending])
      for edit change in @changes {
        if change.loan == loan { change.is_fresh = false }
      }

      if run_command("send {code}").exit_code == 0 { @expect_delivered(loan) }
    }
    :settle => settle_truthfully(loan)
    :withdraw(report) => _ = run_command("withdraw {code} {report}")
  }
}

// Returns the messages that this lender has of each report, by the report's number.
fn reports_of(loan: Loan) -> Map<Text, List<Letter>> {
  letters = MailServer.inbox().filter(letter => letter.to == loan.email)
  expect letters.all(letter => letter.text.contains("(our number {loan.code})"))
  letters.group_by(letter => "{between(letter.text, "Condition report ", ":")}")
}

fn settle_truthfully(loan: Loan) {
  var report = ""
  for line in output_of("show {loan.code}").lines() {
    if line.starts_with("Report ") { report = between(line, "Report ", ",") }
    if not line.starts_with("  Message ") { continue }
    place = between(line, "Message ", ",")
    has_arrived = reports_of(loan).get(report) is some(letters)
      and letters.any(letter => letter.text.contains("This is message {place}."))
    if line.contains("unconfirmed:") {
      answer = if has_arrived { "received" } else { "lost" }
      _ = output_of("settle {loan.code} {report} {place.cut(' ').0} {answer}")
    } else {
      expect line.contains("received:") == has_arrived
    }
  }
}

// Expects the lender's complete reports to have each change and each photo once, and nothing else.
fn Model.expect_delivered(self, loan: Loan) {
  var numbers = List<Text>(), photos = List<(Text, Text)>()
  for _, letters in reports_of(loan) {
    places = letters.map(letter => "{between(letter.text, "This is message ", ".")}")
    expect Set.of(places).size == places.size
    if not Set.of(places)
        .has_all(Set.of(List.filled_by(places.size, at => "{at + 1} of {places.size}"))) {
      continue
    }

    headings = letters[0].text.lines().filter(line => line.starts_with("Change "))
    numbers += headings.map(line => "{between(line, "Change ", ",")}")
    photos += letters.flat_map(attachments_in)
  }

  changes = @changes.filter(change => change.loan == loan)
  expect numbers.sorted() == changes.map(change => "{change.number}").sorted()
  expected = changes.flat_map(
    change => change.photos.map(
      (name, contents) => ("change-{change.number}-{name}", copy contents)
    )
  )
  expect photos.sorted() == expected.sorted()
}

test "after any commands, each lender has had each change and each photo once" (steps: Steps)
    with scenarios {
  with_loan(() => {
    _ = output_of("lender Tate tom@tate.example")
      + output_of("artwork L2 --title Vase --lender Tate")
    var model = Model {}
    for loan in Loan.all { model.run(loan, :record(true)) }
    for (loan, action) in steps { model.run(loan, action) }

    MailServer.set_limit(0)
    MailServer.set_endings([])
    for loan in Loan.all {
      settle_truthfully(loan)
      _ = output_of("send {loan.code}")
      model.expect_delivered(loan)
    }

    expect Set.of(message_ids()).size == message_ids().size
  })
}
