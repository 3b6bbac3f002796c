// Sends a lender whatever it hasn't had about an artwork, and nothing twice.
import error
import io
import shlex
import smtp
import system
import time
import uuid
import ./compose { Draft }
import ./mailer { Server, Transfer }
import ./outbox { Outbox, Place, Report }
import ./register { Register }
import ./split
import ./store { Locked }
import ./wording

// Finishes any report that's partly sent, and then sends a new one if changes are waiting. It only
// succeeds if the lender then has everything.
pub fn send(folder: Path, code: Str, server: Server, today: time.Date) {
  // A new report has every change that's waiting and no other, and goes to the artwork's lender.
  claim before compose.plan(draft, _, _) {
    last Register.loan(_, asked) returned (lender, file)
      and asked == code
      and draft.lender == lender
      and draft.entries
        == file.entries.filter(entry => file.artwork.outbox.is_waiting(entry.change.number))
  }

  // It has a token of its own, made from fresh random bytes.
  claim compose.plan.calls.size <= 1
  claim before compose.plan(draft, _, _) {
    last Random.bytes(16) returned random and draft.token == "{uuid.v4(random)}"
  }

  // Reports are planned for the limit that the server last gave, and no message is over it.
  claim before compose.plan(_, _, limit) {
    last Server.size_limit returned given and limit == given
  }

  claim before Server.start(_, _, message) {
    last Server.size_limit returned limit and if limit is some(most) { message.size <= most }
  }

  // It reads and writes the record of just this artwork.
  claim before Register.loan(_, asked) { asked == code }
  claim before Locked.save_outbox(_, saved_code, _) { saved_code == code }

  // It only succeeds if each of the artwork's changes is in a report that has all been received.
  claim if succeeds {
    any Register.loan returned (_, file) {
      any outbox: Outbox {
        is_saved(outbox, file.artwork.outbox)
          and every entry in file.entries { outbox.has_delivered(entry.change.number) }
      }
    }
  }

  // The lock is held throughout, so that a second run can't send the same messages.
  var locked = store.lock(folder)
  (lender, file) = locked.register.loan(code)
  var outbox = copy file.artwork.outbox

  for index, report in file.artwork.outbox.reports {
    invariant is_saved(outbox, file.artwork.outbox)
    invariant outbox.follows(file.artwork.outbox)
    invariant every at in 0..index {
      outbox.reports[at].is_withdrawn or outbox.reports[at].has_none_unsent()
    }

    if report.is_withdrawn or report.numbers_with(:unsent).is_empty() { continue }
    limit = server.size_limit(report.email)
    check_remaining_photos(report, index + 1, server, limit)
    send_report(edit locked, code, edit outbox, index + 1, server, limit)
  }

  entries = file.waiting_entries()
  spec waiting = entries
  if not entries.is_empty() {
    draft = Draft {
      lender,
      artwork: file.artwork,
      entries,
      replaces: outbox.withdrawn_with(entries.map(entry => entry.change.number)),
      number: outbox.reports.size + 1,
      date: today,
      token: "{uuid.v4(Random.bytes(16))}",
    }

    limit = server.size_limit(lender.email)

    // The report is first saved along with the status of its first message. So if the server
    // refuses it before that, it leaves no trace.
    // allow(slow-guard): an artwork has few reports.
    outbox.add(plan(draft, server, limit))
    prove outbox.reports[draft.number - 1].messages[0].status is :unsent
    send_report(edit locked, code, edit outbox, draft.number, server, limit)
  }

  prove every report in outbox.reports { report.is_withdrawn or report.has_none_unsent() }
  prove every entry in file.entries {
    if file.artwork.outbox.is_waiting(entry.change.number) { waiting.has(entry) }
  }

  prove every entry in waiting { not outbox.is_waiting(entry.change.number) }
  prove every entry in file.entries { not outbox.is_waiting(entry.change.number) }
  if outbox.first_unconfirmed() is some(place) { fail unconfirmed(code, place) }
  prove every entry in file.entries { outbox.has_delivered(entry.change.number) }
  prove is_saved(outbox, file.artwork.outbox)
  Console.print("{lender.name} has had every change to {file.artwork.code}.")
}

// True if `outbox` is the one that was saved last, or else the one that was there at the start.
spec fn is_saved(outbox: Outbox, at_start: Outbox) -> Bool {
  (last Locked.save_outbox(_, _, saved) returned _ and identical(saved, outbox))
    or (not Locked.save_outbox called and identical(outbox, at_start))
}

fn plan(draft: Draft, server: Server, limit: Size?) -> Report {
  compose.plan(draft, server.sender, limit) catch e {
    match e {
      split.PhotosTooLarge(refusal) => {
        for photo in refusal.photos { report_too_large(photo, refusal.text_size) }
        fail over_limit("the report wasn't sent", refusal.limit, "Detach those photos")
      }
      split.TextTooLarge(refusal) => {
        fail over_limit("the report's text alone is too large", refusal.limit, "Shorten its notes")
      }
      smtp.MessageError(why) => fail why
    }
  }
}

// The limit may have dropped since the report was planned. As with a new report, each photo that's
// too large even alone is named, and nothing goes.
fn check_remaining_photos(report: Report, number: Size, server: Server, limit: Size?) {
  most = limit else return
  var do_all_fit = true
  for message in report.numbers_with(:unsent) {
    text_size = compose.planned_text_size(report, message, server.sender)
    if text_size > most { continue }  // No photo is to blame, and `send_message` refuses it.
    for photo in report.messages[message - 1].photos {
      if text_size + photo.encoded_size <= most { continue }
      report_too_large(photo, text_size)
      do_all_fit = false
    }
  }

  if not do_all_fit {
    fail over_limit(
      "the rest of report {number} wasn't sent",
      most,
      "Withdraw the report and detach those photos",
    )
  }
}

fn report_too_large(photo: split.Enclosure, text_size: Size) {
  name = wording.sized(photo.name, photo.file_size)
  needed = (text_size + photo.encoded_size).with_commas()
  io.print_error("condition: {name} is too large even alone. Its message would be {needed} bytes.")
}

fn send_report(
  edit locked: Locked,
  code: Str,
  edit outbox: Outbox,
  number: Size,
  server: Server,
  limit: Size?,
) {
  spec planned = (old outbox).reports[number - 1]

  // What's sent as a message of this report is what was written for it.
  claim before send_message(_, _, _, place, text, _, _) {
    last compose.write(report, message, _, _, _) returned written
      and report == planned
      and place == Place { report: number, message }
      and text == written
  }

  // Each attachment holds the copy of a planned photo, and has that photo's name.
  claim before smtp.MailWriter.start_attachment(_, file, _) {
    last Locked.read_photo(_, photo) returned contents
      and file.name == photo.name
      and file.bytes == contents
      and planned.messages.any(message => message.photos.has(photo))
  }

  // If it succeeds, none of the report is left unsent, and the disk says so.
  claim if succeeds {
    outbox.follows(old outbox) and outbox.reports[number - 1].has_none_unsent()
  }

  claim if succeeds { is_saved(outbox, old outbox) }
  claim if succeeds and not planned.has_none_unsent() { Locked.save_outbox called }

  report = outbox.reports[number - 1]
  unsent = report.numbers_with(:unsent)

  // A damaged photo is found before the lender has part of a report that can't be finished.
  for message in unsent {
    for photo in report.messages[message - 1].photos { _ = locked.read_photo(photo) }
  }

  for done, message in unsent {
    invariant is_saved(outbox, old outbox) and outbox.follows(old outbox)
    invariant done == 0 or Locked.save_outbox called
    invariant every sent in unsent[..done] {
      outbox.reports[number - 1].messages[sent - 1].status is not :unsent
    }

    text =
      compose.write(report, message, server.sender, Clock.now(), photo => locked.read_photo(photo))
    send_message(
      edit locked,
      code,
      edit outbox,
      Place { report: number, message },
      text,
      server,
      limit,
    )
    photos = report.messages[message - 1].photos.size.with_noun("photo", "photos")
    Console.print(
      "Sent report {number}, message {message} of {report.messages.size}, with {photos}, to {report.email}."
    )
  }
}

fn send_message(
  edit locked: Locked,
  code: Str,
  edit outbox: Outbox,
  place: Place,
  text: Str,
  server: Server,
  limit: Size?,
) {
  // The server is never given a message that's over its limit.
  claim before Server.start(_, _, message) {
    if limit is some(most) { message.size <= most }
  }

  // It's given just this text, for the address that the report has.
  claim before Server.start(_, to, message) {
    message == text
      and (old outbox).reports.get(place.report - 1) is some(report)
      and to == report.email
  }

  // A message is only finished if it was unsent, and once the disk says that it no longer is.
  claim Transfer.finish.calls.size <= 1
  claim before Transfer.finish(_) {
    (old outbox).status(place) is some(:unsent)
      and last Locked.save_outbox(_, _, saved) returned _
      and saved.status(place) is some(:unconfirmed)
  }

  // It only stops being unconfirmed on the server's word.
  claim before Outbox.settle(_, _, has_arrived) {
    last Transfer.finish returned outcome
      and if has_arrived { outcome is :accepted } else { outcome is :refused(_) }
  }

  // The same holds of all that's saved, even on the way to a failure. Other messages keep their
  // statuses, apart from the unsent ones of a report that's forgotten.
  claim before Locked.save_outbox(_, saved_code, saved) {
    saved_code == code
      and (saved.status(place) is some(:unconfirmed)
        or (last Transfer.finish returned outcome
          and if saved.status(place) is some(:received) {
            outcome is :accepted
          } else {
            outcome is :refused(_)
          }))
      and every other: Place {
        other == place
          or saved.status(other) == (old outbox).status(other)
          or (saved.status(other) is none and (old outbox).status(other) is some(:unsent))
      }
  }

  claim if succeeds {
    outbox.status(place) is some(:received)
      and outbox.follows(old outbox)
      and last Locked.save_outbox(_, _, saved) returned _
      and identical(saved, outbox)
  }

  if limit is some(most) and text.size > most {
    fail over_limit(
      "{place} is too large now, and can't be split again",
      most,
      "Withdraw the report",
    )
  }

  transfer = server.start(outbox.reports[place.report - 1].email, text)
  outbox.begin(place)
  locked.save_outbox(code, outbox)
  match transfer.finish() {
    :accepted => {
      outbox.settle(place, true)
      locked.save_outbox(code, outbox)
    }
    :refused(why) => {
      outbox.settle(place, false)
      locked.save_outbox(code, outbox)
      fail why
    }
    :unknown(why) => {
      Log.line("condition: {why}")
      fail unconfirmed(code, place)
    }
  }
}

fn over_limit(problem: Str, limit: Size, advice: Str) -> error.Error {
  message =
    "{problem}. The server's limit is {limit.with_commas()} bytes. {advice}, or use another server."
  error.other(system.unquoted_line(message))
}

// The command is for pasting into a shell. It lacks the answer, so it can't give a wrong one.
fn unconfirmed(code: Str, place: Place) -> error.Error {
  operand = "{if code.starts_with("-") { "-- " } else { "" }}{shlex.quote(code)}"
  command = system.unquoted_line("condition settle {operand} {place.report} {place.message}")
  error.other(
    "{place} may or may not have arrived. Ask the lender, and then run this with received or lost at its end: {command}"
  )
}
