fn report_with(changes: [Size], message_count: Size) -> Report {
  Report {
    token: "token",
    date: time.date(Moment.epoch()),
    lender: "Tate",
    email: "tom@tate.example",
    subject: "",
    text: "",
    changes: copy changes,
    messages: List.filled(message_count, Message { photos: [] }),
  }
}

fn Outbox.try_sending(edit self, report: Size, message: Size, has_arrived: Bool) {
  @begin(Place { report, message })
  @settle(Place { report, message }, has_arrived)
}

test "a report is received once all of its messages are" {
  var outbox = Outbox.new()
  outbox.add(report_with([1, 2], 2))
  outbox.try_sending(1, 1, true)
  outbox.try_sending(1, 2, false)
  expect outbox.reports[0].progress() is :unfinished
  outbox.try_sending(1, 2, true)
  expect outbox.reports[0].progress() is :received
  expect outbox.report_of(2) == 1 and outbox.report_of(3) is none
}

test "a report that the lender has none of is forgotten, unless that would leave a gap" {
  var outbox = Outbox.new()
  outbox.add(report_with([1], 2))
  outbox.add(report_with([2], 2))
  outbox.try_sending(1, 1, false)
  outbox.try_sending(2, 1, false)
  expect outbox.report_of(1) == 1 and outbox.report_of(2) is none
}

test "only an unconfirmed message can be settled" {
  var outbox = Outbox.new()
  outbox.add(report_with([1], 2))
  outbox.try_sending(1, 1, true)
  place = Place { report: each(0..=2), message: each(0..=3) }
  expect outbox.settle(place, each(true, false)) fails Refusal.not_unconfirmed(place)
}

test "only a report that the lender certainly lacks part of can be withdrawn" {
  var outbox = Outbox.new()
  outbox.add(report_with([1], 1))
  outbox.try_sending(1, 1, true)
  outbox.add(report_with([2], 2))
  outbox.begin(Place { report: 2, message: 1 })
  number = each(0, 1, 3)
  expect outbox.withdraw(number) fails Refusal.not_unfinished(number)
  expect outbox.withdraw(2) fails Refusal.has_unconfirmed(2)

  outbox.settle(Place { report: 2, message: 1 }, true)
  outbox.withdraw(2)
  expect outbox.report_of(2) is none and outbox.withdrawn_with([1, 2]) == [2]
  expect outbox.withdraw(2) fails Refusal.not_unfinished(2)
}
