import server/scenarios { main_host }
import ./fake_server { Ending, FakeServer, Letter, MailServer }

with MailServer = FakeServer.new()

fn limit_in(extensions: Str) -> Size? { advertised_limit("250-mx.example\r\n{extensions}\r\n") }

test "the limit is read wherever it is in the reply, and in any case" {
  expect limit_in("250 SIZE 35882577") == 35_882_577
  expect limit_in("250-8BITMIME\r\n250-size  1000 \r\n250 HELP") == 1000
  expect advertised_limit("250-mx\n250 SIZE 7\n") == 7
}

test "a server may have no limit" {
  expect limit_in(each("250 SIZE", "250 SIZE 0", "250 HELP", "250 XSIZE 5", "250")) is none
  expect limit_in("250 SIZE 99999999999999999999") is none
  expect advertised_limit("250 size 5\r\n") is none  // That's a server named size.
}

test "a server that states several limits means the lowest" {
  expect limit_in("250-SIZE {each(9000, 0)}\r\n250 SIZE 5000") == 5000
}

test "any limit reads back" (limit: Size) {
  expect limit_in("250 SIZE {limit}") == if limit == 0 { none } else { limit }
}

table Offer    | text: Str                   | limit: Size? {
  nothing      | ""                          | none
  help         | "HELP"                      | none
  bare         | "SIZE"                      | none
  zero         | "SIZE 0"                    | none
  low          | "SIZE 5"                    | 5
  wordy        | "SIZE  7 bytes"             | 7
  high         | "size 9"                    | 9
  not_a_number | "SIZE 1M"                   | none
  huge         | "SIZE 99999999999999999999" | none
}

// Returns true if the library's client goes on with a message of this size, after this reply.
fn is_allowed(size: Size, reply: Str) -> Bool {
  address = fields.address_of("ann@city.example")
  options = smtp.Options { start_tls: :never, size }
  var client = smtp.Client.new("city.example", address, [address], options) else panic("valid")
  var out = List<u8>()
  _ = client.read("220 mx.example\r\n", edit out)
  client.read(reply, edit out) is :need_input
}

test "a size is within the limit just when every SIZE line allows it, and the library then agrees" (
  name: Offer,
  offers: List<Offer>,
) {
  ending = each("\r\n", "\n")
  lines = [name] + offers
  var reply = ""
  for index, line in lines {
    reply.add("250{if index + 1 == lines.size { " " } else { "-" }}{line.text}{ending}")
  }

  for size in 0..=10 {
    fits = size <= (advertised_limit(reply) else size)
    expect fits == offers.all(offer => size <= (offer.limit else size))

    // The library refuses a reply of hundreds of lines, whatever the message's size.
    expect not fits or is_allowed(size, reply) == is_allowed(0, reply)
  }
}

test "no reply makes the reader panic" (reply: List<u8>) {
  _ = advertised_limit(concat(["250-a\r\n250", reply]))
}

test "the sender may have a name" {
  expect parse_mailbox("ann@city.example")?.name == ""
  expect parse_mailbox(each(`"Lee, Ann" <ann@city.example>`, "Lee, Ann<ann@city.example>"))?.name
    == "Lee, Ann"
  expect parse_mailbox(each("Ann", "Ann <ann@city.example", "A\nB <ann@city.example>")) is none
}

fn with_server(scene: fn(Server, Email)) {
  scenarios.run(() => 0, autostart: false, beside: fake_server.serve, () => {
    address = settings.parse_peer("127.0.0.1:2525") else panic("valid")
    sender = parse_mailbox("ann@city.example") else panic("valid")
    main_host().run_function(
      () => scene(Server { address, security: :off, login: none, sender }, "ann@city.example")
    )
  })
}

test "the limit is learned without sending anything, and a larger message isn't started"
    with scenarios {
  with_server((server, to) => {
    MailServer.set_limit(5)
    expect server.size_limit(to) == 5
    why = {
      _ = server.start(to, "four\r\n")
      ""
    } catch e {
      "{e}"
    }

    expect why.starts_with("the server refused: 552")
    expect MailServer.inbox().is_empty()
  })
}

test "a message only counts once it's finished" with scenarios {
  with_server((server, to) => {
    _ = server.start(to, "dropped\r\n")
    expect server.start(to, "a\r\n.\r\nb\r\n").finish() is :accepted
    expect MailServer.inbox() == [Letter { to: "ann@city.example", text: "a\r\n.\r\nb\r\n" }]
  })
}

test "a refusal is told apart from no answer" with scenarios {
  with_server((server, to) => {
    MailServer.set_endings([:defer, each(Ending.hang_up, :accept_and_hang_up, :accept_and_stall)])
    expect server.start(to, "a\r\n").finish() is :refused(_)
    expect server.start(to, "a\r\n").finish() is :unknown(_)
  })
}

// If one of these counted as a refusal, the next `send` would repeat the message.
test "a reply that neither accepts nor refuses a message is no answer" with scenarios {
  with_server((server, to) => {
    MailServer.set_endings([:accept_and_say(each("what?", "25", "220 hello", "354 go on"))])
    expect server.start(to, "a\r\n").finish() is :unknown(_)
  })
}
