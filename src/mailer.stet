// Talks to the mail server: asks for its size limit, and hands it one message on each connection.
import error
import net
import settings
import smtp { Address, Mailbox }
import tasks
import tls { Tls }
import ./fields { Email }

// These are the times that RFC 5321 gives a server.
const reply_timeout = 5m
const final_reply_timeout = 10m

const write_chunk_bytes = 64 * 1024

type Security = starttls | implicit | off
type Login { user: Text, password: settings.Secret }

pub type Server {
  address: settings.Peer,
  security: Security,
  login: Login?,
  pub readonly sender: Mailbox,
}

pub fn Server.from_settings() -> Server {
  address = settings.peer("SMTP_SERVER")
    else fail settings.invalid("SMTP_SERVER", "set it to the mail server's HOST:PORT")
  sender = settings.parsed("SMTP_FROM", parse_mailbox, "an address, or Name <address>")
    else fail settings.invalid("SMTP_FROM", "set it to your own address")
  usual: Security = if address.port.number() == 465 { :implicit } else { :starttls }
  security = settings.choice("SMTP_TLS", Security.all) else usual
  Server { address, security, login: login_from_settings(security), sender }
}

fn login_from_settings(security: Security) -> Login? {
  user = try settings.text("SMTP_USER")
  if security is :off {
    fail settings.invalid("SMTP_TLS", "a password is never sent without TLS")
  }

  password = settings.secret("SMTP_PASSWORD")
    else fail settings.invalid("SMTP_PASSWORD", "set it to the password for SMTP_USER")
  Login { user: "{user}", password }
}

fn parse_mailbox(text: Str) -> Mailbox? {
  line = try fields.Line.of(text)
  (name, some(rest)) = line.cut_last('<')
    else return Mailbox { name: "", address: try Address.parse(line.trim()) }

  address = try Address.parse(try rest.trim().strip_suffix(">"))
  Mailbox { name: name.trim().trim_chars("\""), address }
}

// Returns the size limit that the server advertises, or none if it has none. Nothing is sent.
pub fn Server.size_limit(self, to: Email) -> Size? {
  var session = Session.open(self, to, 0)
  session.advance(self, client => client.has_sent_mail_command)

  // The client has written MAIL by now, but the server doesn't get it.
  session.say_last("QUIT\r\n")
  advertised_limit(session.hello_reply)
}

// Reads the SIZE line of a reply to EHLO (RFC 1870), which `smtp.Client` doesn't give out. If there
// are several, the lowest counts.
fn advertised_limit(reply: [u8]) -> Size? {
  lines = reply.split('\n').filter(line => line.starts_with("250"))

  // The first line has the server's name, and each of the others has an extension.
  extensions = try lines.slice(1, lines.size)
  extensions.filter_map(line => limit_on(line)).min()
}

// A limit of 0 means that there's none, and one that's too large for a Size is as good as none.
fn limit_on(line: [u8]) -> Size? {
  [keyword, digits, ..] = (try line.slice(4, line.size)).words().list() else return none
  if not keyword.equals_no_case_ascii("SIZE") { return none }
  limit = try Size.of(try digits.parse_digits(10))
  if limit == 0 { none } else { limit }
}

// A message that the server has all of, but for the line that ends it. If this is dropped, the
// connection closes and the server discards the message.
pub type Transfer { session: Session }

pub fn Server.start(self, to: Email, message: Str) -> Transfer {
  var session = Session.open(self, to, message.size)
  session.advance(self, _ => false)
  for chunk in message.bytes.chunks(write_chunk_bytes) {
    if not session.client.write_data(chunk, edit session.out) {
      panic("the server asked for the body")
    }

    session.flush()
  }

  Transfer { session }
}

pub type Outcome = accepted | refused(error.Error) | unknown(error.Error)

// Ends the message, after which it can't be taken back.
pub fn Transfer.finish(take self) -> Outcome {
  var session = take @session
  session.step = session.client.end_data(edit session.out)
  tasks.limit_waits(
    final_reply_timeout,
    () => while session.step is :need_input { session.exchange() },
  ) catch e {
    if session.step is not :failed(_) { return :unknown(e) }
  }

  session.say_last(copy session.out)
  match session.step {
    :sent => :accepted
    :failed(failure) => {
      why = explain(session.client, failure)
      if session.client.to_error(failure, true).had_no_effect() {
        :refused(why)
      } else {
        :unknown(why)
      }
    }
    else => panic("a message with one recipient is either sent or not")
  }
}

// The library's own error leaves out the server's words, which are what the registrar needs.
fn explain(client: smtp.Client, failure: smtp.Failure) -> error.Error {
  error.other(match failure {
    :refused => "the server refused: {client.code} {client.last_reply_text}"
    :malformed => "the server's reply makes no sense: {client.last_reply_text}"
    :no_tls => "the server doesn't offer TLS. To send without it, set SMTP_TLS=off"
    :no_auth_method => "the server doesn't offer to sign in with a password"
    :no_eight_bit | :no_utf8 | :wrong_state => client.to_error(failure, false).detail()
  })
}

type Session {
  connection: net.Conn,
  client: smtp.Client,
  step: smtp.Step = :need_input,
  out: List<u8> = [],
  hello_reply: List<u8> = [],
}

// The client refuses to go on if `size` is over the limit that's advertised on this connection.
fn Session.open(server: Server, to: Email, size: Size) -> Session {
  options = smtp.Options {
    start_tls: if server.security is :off { :never } else { :required },
    implicit_tls: server.security is :implicit,
    sign_in: if server.login is none { :never } else { :password },
    size,
  }

  (_, domain) = server.sender.address.as_str().cut_last('@')
  client = smtp.Client.new(
    domain else panic("an address has a domain"),
    server.sender.address,
    [fields.address_of(to)],
    options,
  ) else fail error.other("the domain in SMTP_FROM isn't a host name")

  connection = net.connect(server.address.host, server.address.port) catch e {
    fail error.other("the mail server can't be reached: {e}")
  }

  if server.security is :implicit { secure(connection, server) }
  Session { connection, client }
}

fn secure(connection: net.Conn, server: Server) {
  outcome = Tls.connect(connection, server.address.host, [], none, none)
  if outcome is not :secured {
    fail error.other("TLS failed: {tls.describe_connect(outcome)}")
  }
}

// Talks to the server until it asks for the message, or until `should_stop`.
fn Session.advance(edit self, server: Server, should_stop: fn(smtp.Client) -> Bool) {
  loop {
    match @step {
      :need_input if should_stop(@client) => return
      :need_input => tasks.limit_waits(reply_timeout, () => @exchange())
      :start_tls => {
        secure(@connection, server)
        @hello_reply.clear()  // Only what the server says over TLS counts (RFC 3207).
        @step = @client.confirm_tls(edit @out)
      }
      :sign_in => {
        login = server.login else panic("the client only signs in if there's a login")
        @step = @client.sign_in(login.user, login.password.expose(), edit @out)
      }
      :send_body => return
      :failed(failure) => fail explain(@client, failure)
      :sent | :partly_sent => panic("nothing is sent before its body")
    }
  }
}

// Sends the client's commands, and gives it the next bytes from the server.
fn Session.exchange(edit self) {
  @flush()
  reply = @connection.next() else fail error.other("the server closed the connection")
  if @client.stage() is :hello { @hello_reply.extend(reply) }
  @step = @client.read(reply, edit @out)
}

fn Session.flush(edit self) {
  if @out.is_empty() { return }
  @connection.add(@out) catch e { fail @parting_refusal() else e }
  @out.clear()
}

// A server may refuse a message while it's still arriving, and then hang up.
fn Session.parting_refusal(edit self) -> error.Error? {
  reply = try (tasks.limit_waits(1s, () => @connection.next()) catch _ { return none })
  :failed(:refused) = @client.read(reply, edit @out) else return none
  @step = :failed(:refused)
  explain(@client, :refused)
}

// Saying goodbye is only a courtesy, so it doesn't matter if the server has gone.
fn Session.say_last(self, command: [u8]) {
  @connection.add(command) catch _ {}
}
