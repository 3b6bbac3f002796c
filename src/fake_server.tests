// A mail server for the scenes to send to. It keeps every message that it accepts.
import net
import streams
import tasks

pub const server_settings: List<Text> = [
  "SMTP_SERVER=127.0.0.1:2525",
  "SMTP_TLS=off",
  "SMTP_FROM=Ann Lee <ann@city.example>",
]

// What the server does once it has the whole of a message.
pub type Ending =
  | accept
  | defer
  | accept_and_hang_up
  | hang_up
  | accept_and_stall
  | accept_and_say(Text)

pub data Letter { to: Text, text: Text }

pub port MailServer {
  limit() -> Size
  set_limit(limit: Size)

  // These are for the next messages, in order. Any after them are accepted.
  set_endings(endings: [Ending])
  receive(letter: Letter) -> Ending
  inbox() -> List<Letter>
}

pub shared type FakeServer {
  size_limit: Size = 0,
  endings: List<Ending> = [],
  letters: List<Letter> = [],
}

pub fn FakeServer.new() -> FakeServer { FakeServer {} }

pub FakeServer is MailServer {
  fn limit(self) -> Size { @size_limit }
  fn set_limit(edit self, limit: Size) { @size_limit = limit }
  fn set_endings(edit self, endings: [Ending]) { @endings = endings.reversed() }
  fn inbox(self) -> List<Letter> { @letters }

  fn receive(edit self, letter: Letter) -> Ending {
    expect @size_limit == 0 or letter.text.size <= @size_limit
    ending = @endings.pop() else :accept
    if ending is not :defer | :hang_up { @letters.push(letter) }
    ending
  }
}

pub fn serve() {
  listener = net.listen("127.0.0.1", 2525) catch e { panic("the port is free") }
  tasks.workers(max_tasks: 20, () => listener.next_client(), client => converse(client) catch _ {})
}

fn converse(client: net.Conn) {
  var lines = streams.LineReader.new(1000), to = ""
  client.add("220 mx.example\r\n")
  while client.next_line(edit lines) {
    command = lines.line().utf8_lossy()
    match command.first_bytes(4) {
      "EHLO" => client.add("250-mx.example\r\n250-SIZE {MailServer.limit()}\r\n250 HELP\r\n")
      "MAIL" => client.add("250 ok\r\n")
      "RCPT" if command.contains("<nobody@") => client.add("550 5.1.1 no such user\r\n")
      "RCPT" => {
        to = command.trim_prefix("RCPT TO:<").trim_suffix(">")
        client.add("250 ok\r\n")
      }
      "DATA" => {
        client.add("354 go on\r\n")
        text = read_message(client, edit lines) else return
        match MailServer.receive(Letter { to, text }) {
          :accept => client.add("250 queued\r\n")
          :defer => client.add("451 4.3.0 try later\r\n")
          :accept_and_hang_up | :hang_up => return
          :accept_and_stall => {}
          :accept_and_say(reply) => client.add("{reply}\r\n")
        }
      }
      else => return client.add("221 bye\r\n")
    }
  }
}

// Returns none if the connection closes before the line that ends the message.
fn read_message(client: net.Conn, edit lines: streams.LineReader) -> Text? {
  var text = ""
  while client.next_line(edit lines) {
    line = lines.line().utf8_lossy()
    if line == "." { return text }
    text.add("{line.trim_prefix(".")}\r\n")
  }

  none
}
