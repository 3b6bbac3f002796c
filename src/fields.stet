// The short texts that the registrar types. They end up in mail headers and on a terminal.
import smtp
import unicode

pub type Line = Text where is_line(it), "has to be one line of text, and not blank"

pub type Email = Text
  where smtp.Address.parse(it) is not none, "has to be an address such as ann@museum.example"

pub fn address_of(email: Email) -> smtp.Address {
  smtp.Address.parse(email) else panic("an Email is an address")
}

fn is_line(text: Str) -> Bool {
  not unicode.trim(text).is_empty() and not text.char_list().any(is_control)
}

// Hebrew and Arabic names often hold the three invisible marks that are let through here.
fn is_control(c: Char) -> Bool {
  c.is_unsafe_to_print() and c is not '\u{200e}' | '\u{200f}' | '\u{61c}'
}

// Replaces the control characters in one line of text, apart from its tabs.
pub fn printable(line: Str) -> Text {
  var text = ""
  for c in line.chars {
    text.push_char(if is_control(c) and c != '\t' { '\u{fffd}' } else { c })
  }

  text
}

// Names that differ only in case, or in spaces at their ends, mean the same lender or artwork.
pub fn is_same_name(a: Str, b: Str) -> Bool { unicode.name_key(a) == unicode.name_key(b) }

expect is_line("Étude, no. 2") and is_line("מוזיאון ישראל\u{200f}")
expect not is_line(" ") and not is_line("a\r\nBcc: eve@x.example") and not is_line("\u{1b}[2J")
