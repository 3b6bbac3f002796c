// One artwork's reports, and how far each of their messages has got.
import json { Json }
import time
import ./fields { Email, Line }
import ./split { Enclosure }

// A message is `unconfirmed` from just before the server gets its last line until the server
// answers. If the answer never comes, it stays so until the registrar settles it.
pub type Status = unsent | unconfirmed | received

pub data Message { photos: List<Enclosure>, status: Status = :unsent }

// A report holds all that its messages say, so that those sent on a later day match the others.
// `token` is random, and makes the ids of its messages unique. `changes` has the numbers of the
// changes that it tells of.
pub data Report {
  token: Text,
  date: time.Date,
  lender: Line,
  email: Email,
  subject: Text,
  text: Text,
  changes: List<Size>,
  messages: List<Message>,
  is_withdrawn: Bool = false,
}

// Reports and messages are numbered by their positions, from one.
pub data Place { report: Size, message: Size }

pub Place is Shown {
  fn text(self) -> LogLine { "message {@message} of report {@report}" }
}

pub type Outbox { pub readonly reports: List<Report> = [] }
  // No change is in two reports, unless the earlier one was withdrawn.
  // allow(slow-guard): an artwork has few reports, and the file is the registrar's own.
  claim every later in 0..@reports.size {
    every earlier in 0..later { not repeats(@reports[later], @reports[earlier]) }
  }
  // A message that was received stays received, so it never comes up to be sent again.
  claim every method {
    every place: Place {
      if (old self).status(place) is some(:received) { @status(place) is some(:received) }
    }
  }
  // A report's text, address and split never change. Only the latest one can be forgotten.
  claim every method {
    @reports.size >= old @reports.size - 1
      and every at in 0..min(@reports.size, old @reports.size) {
        @reports[at].has_plan_of((old @reports)[at])
      }
  }

pub Outbox is Json

// True if the two differ in nothing but their messages' statuses, and in being withdrawn.
pub spec fn Report.has_plan_of(self, other: Report) -> Bool {
  identical(self, Report { ..other, messages: @messages, is_withdrawn: @is_withdrawn })
    and @messages.size == other.messages.size
    and every at, message in @messages { identical(message.photos, other.messages[at].photos) }
}

// True if the two differ in nothing but their messages' statuses.
pub spec fn Outbox.has_reports_of(self, other: Outbox) -> Bool {
  @reports.size == other.reports.size and every at, report in @reports {
    report.has_plan_of(other.reports[at]) and report.is_withdrawn == other.reports[at].is_withdrawn
  }
}

// True if nothing has changed since `earlier`, apart from the status of the message at `place`.
pub spec fn Outbox.differs_only_at(self, place: Place, earlier: Outbox) -> Bool {
  @has_reports_of(earlier)
    and every other: Place { other == place or @status(other) == earlier.status(other) }
}

// True if only statuses have changed since `earlier`, and none has gone back to being unsent.
pub spec fn Outbox.follows(self, earlier: Outbox) -> Bool {
  @has_reports_of(earlier) and every at, report in @reports {
    every index, message in report.messages {
      if message.status is :unsent { earlier.reports[at].messages[index].status is :unsent }
    }
  }
}

fn repeats(later: Report, earlier: Report) -> Bool {
  not earlier.is_withdrawn and later.changes.any(change => earlier.changes.has(change))
}

pub type Refusal =
  | not_unconfirmed(Place)
  | not_unfinished(report: Size)
  | has_unconfirmed(report: Size)

pub Refusal is Shown {
  fn text(self) -> LogLine {
    match self {
      :not_unconfirmed(place) => "{place} isn't waiting to be settled"
      :not_unfinished(report) => "there is no unfinished report {report}"
      :has_unconfirmed(report) => "report {report} has an unconfirmed message, so settle that first"
    }
  }
}

pub fn Outbox.new() -> Outbox { Outbox {} }

pub type Progress = unfinished | received | withdrawn

pub fn Report.progress(self) -> Progress {
  claim (result is :withdrawn) == @is_withdrawn
  claim (result is :received)
    == (not @is_withdrawn and every message in @messages { message.status is :received })

  if @is_withdrawn { return :withdrawn }
  if @messages.all(message => message.status is :received) { :received } else { :unfinished }
}

pub spec fn Report.has_none_unsent(self) -> Bool {
  every message in @messages { message.status is not :unsent }
}

// Returns the numbers of the messages that have this status.
pub fn Report.numbers_with(self, status: Status) -> List<Size> {
  claim every number in result {
    1 <= number <= @messages.size and @messages[number - 1].status == status
  }

  claim every at, message in @messages {
    if message.status == status { result.has(at + 1) }
  }

  var numbers = List<Size>()
  for index, message in @messages {
    if message.status == status { numbers.push(index + 1) }
  }

  numbers
}

pub fn Outbox.first_unconfirmed(self) -> Place? {
  claim if result is some(place) { @status(place) is some(:unconfirmed) }
  claim if result is none {
    every report in @reports {
      every message in report.messages { message.status is not :unconfirmed }
    }
  }

  for index, report in @reports {
    message = report.numbers_with(:unconfirmed).first() else continue
    return Place { report: index + 1, message }
  }

  none
}

pub fn Outbox.status(self, place: Place) -> Status? {
  (try (try @reports.get(place.report - 1)).messages.get(place.message - 1)).status
}

// Returns the number of the report that tells of this change, or none if it's waiting for one.
pub fn Outbox.report_of(self, change: Size) -> Size? {
  claim (result is none) == @is_waiting(change)

  (try @reports.find_where(report => not report.is_withdrawn and report.changes.has(change))) + 1
}

pub spec fn Outbox.is_waiting(self, change: Size) -> Bool {
  every report in @reports { report.is_withdrawn or not report.changes.has(change) }
}

// True if the lender has had the whole of a report that tells of this change.
pub spec fn Outbox.has_delivered(self, change: Size) -> Bool {
  any report in @reports {
    not report.is_withdrawn
      and report.changes.has(change)
      and every message in report.messages { message.status is :received }
  }
}

pub fn Outbox.add(edit self, take report: Report) {
  require @reports.all(earlier => not repeats(report, earlier))
  proved require every change in report.changes { @is_waiting(change) }
  claim @reports == old @reports + [old report]

  @reports.push(report)
}

// Records that the server is about to get the end of this message.
pub fn Outbox.begin(edit self, place: Place) {
  require @status(place) is some(:unsent)
  claim @status(place) is some(:unconfirmed) and @differs_only_at(place, old self)

  @reports[place.report - 1].messages[place.message - 1].status = :unconfirmed
}

// Records whether an unconfirmed message arrived.
pub fn Outbox.settle(edit self, place: Place, has_arrived: Bool) {
  claim succeeds == ((old self).status(place) is some(:unconfirmed))
  claim if succeeds { (@status(place) is some(:received)) == has_arrived }
  claim every other: Place {
    if other != place and @status(other) is some(now) { (old self).status(other) == now }
  }

  // A report is only forgotten if the lender certainly has none of it.
  claim if @reports.size == old @reports.size {
    @differs_only_at(place, old self)
  } else {
    not has_arrived and every other: Place {
      other == place
        or @status(other) == (old self).status(other)
        or (old self).status(other) is some(:unsent)
    }
  }

  if @status(place) is not some(:unconfirmed) { fail Refusal.not_unconfirmed(place) }
  edit messages = @reports[place.report - 1].messages
  messages[place.message - 1].status = if has_arrived { :received } else { :unsent }

  // If the lender has none of the latest report, there's nothing that the next try has to match.
  // Forgetting it lets the registrar correct its changes, or the lender's address.
  is_untouched = messages.all(message => message.status is :unsent)
  if is_untouched and place.report == @reports.size { _ = @reports.pop() }
}

// Gives up on a report that can't be finished, so that its changes wait for a new one.
pub fn Outbox.withdraw(edit self, number: Size) {
  // The lender certainly lacks part of it, so the new report isn't a second copy.
  claim succeeds
    == ((old @reports).get(number - 1) is some(report)
      and not report.is_withdrawn
      and report.messages.any(message => message.status is :unsent)
      and not report.messages.any(message => message.status is :unconfirmed))
  claim @reports
    == if fails {
      old @reports
    } else {
      (old @reports).with_item_at(number - 1, Report {
        ..(old @reports)[number - 1],
        is_withdrawn: true,
      })
    }

  edit report = @reports.get(number - 1) else fail Refusal.not_unfinished(number)
  if report.progress() is not :unfinished { fail Refusal.not_unfinished(number) }
  if report.messages.any(message => message.status is :unconfirmed) {
    fail Refusal.has_unconfirmed(number)
  }

  report.is_withdrawn = true
}

// Returns the numbers of the withdrawn reports that told of any of these changes.
pub fn Outbox.withdrawn_with(self, changes: [Size]) -> List<Size> {
  var numbers = List<Size>()
  for index, report in @reports {
    if report.is_withdrawn and report.changes.any(change => changes.has(change)) {
      numbers.push(index + 1)
    }
  }

  numbers
}
