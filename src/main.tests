// These tests run the real main on a simulated machine.
import shlex
import server/scenarios { check_all_or_nothing, check_concurrent, read_file, write_file }
import ./fake_server { FakeServer, MailServer }
import ./fields { Line }
import ./scene { crack, output_of, refusal_of, with_loan }

with MailServer = FakeServer.new()

test "artworks are listed under their lenders" with scenarios {
  with_loan(() => {
    _ = output_of("lender Tate tom@tate.example")
    expect output_of("artwork L.20 --title Vase --lender 'MUSÉE NORD'") == "Added L.20.\n"
    expect output_of("lender tate new@tate.example")
      == "New reports for tate go to new@tate.example.\n"
    expect output_of("list") == """
      Musée Nord <ines@nord.example>
        L1    Harbour at Dusk  nothing to send
        L.20  Vase             nothing to send
      Tate <new@tate.example>

      """
  })
}

test "a lender or an artwork that makes no sense is refused" with scenarios {
  with_loan(() => {
    expect refusal_of("artwork l1 --title Vase --lender 'Musée Nord'")
      == "there is already an artwork l1"
    expect refusal_of("artwork L2 --title Vase --lender Tate") == "there is no lender Tate"
    expect refusal_of("artwork L2 --title ' ' --lender Tate", 2).contains("one line of text")
    expect refusal_of("lender Tate 'a@b.example,c@d.example'", 2).contains("has to be an address")
  })
}

test "changes are recorded with their photos, and can be corrected" with scenarios {
  with_loan(() => {
    expect output_of("{crack} a.jpg") == "Recorded change 1, with 1 photo.\n"
    expect output_of("{crack} b.png") == "Recorded change 2, with 1 photo.\n"
    expect output_of("discard L1 2") == "Discarded change 2.\n"
    expect output_of("record L1 --what Dent --where Frame --date 2027-01-06")
      == "Recorded change 3, with 0 photos.\n"
    expect output_of("detach L1 1 a.jpg") == "Took a.jpg out of change 1.\n"
    expect output_of("attach L1 1 b.png old/a.jpg") == "Attached 2 photos to change 1.\n"
    expect output_of("show l1") == """
      L1: Harbour at Dusk
      Lent by Musée Nord <ines@nord.example>

      Change 1, noticed 2027-01-05
        What:  New crack
        Where: Lower left
        Photo: a.jpg (5 bytes)
        Photo: b.png (6 bytes)
        Waiting to be sent.

      Change 3, noticed 2027-01-06
        What:  Dent
        Where: Frame
        Waiting to be sent.

      """
  })
}

test "a change is never recorded without one of its photos" with scenarios {
  with_loan(() => {
    write_file("empty.jpg", "")
    expect refusal_of("{crack} a.jpg gone.jpg") == `"gone.jpg": no such file or folder`
    expect refusal_of("{crack} a.jpg empty.jpg") == `"empty.jpg" is empty, so it isn't a photo`
    expect refusal_of("{crack} a.jpg old/a.jpg") == "a change can't have two photos named a.jpg"
    expect not output_of("show L1").contains("Change")
  })
}

test "a photo with a Hebrew name can be taken out by that name" with scenarios {
  with_loan(() => {
    name = "סדק\u{200f}.jpg"
    write_file(name, "photo")
    _ = output_of("{crack} '{name}'") + output_of("detach L1 1 '{name}'")
  })
}

type Letters = List<Char> where it.size <= 8

// Drawn characters are seldom direction marks or controls, so each of those is added in turn.
test "a photo keeps any name that could be typed, and any other is made printable" (
  letters: Letters,
) with scenarios {
  with_loan(() => {
    var name = "a"
    for c in letters {
      if c is not '/' | '\u{0}' { name.push_char(c) }
    }

    name.add(each("", "\u{200e}", "\u{200f}", "\u{61c}", "\u{202e}", "\t", "\n") + ".jpg")
    write_file(name, "photo")
    _ = output_of("{crack} {shlex.quote(name)}")
    var shown = ""
    for c in name.chars {
      shown.push_char(if Line.of("a{c}") is none { '\u{fffd}' } else { c })
    }

    expect output_of("show L1").contains("  Photo: {shown} (5 bytes)\n")
    _ = output_of("detach L1 1 {shlex.quote(shown)}")
  })
}

test "an artwork, a change or a photo that isn't there is named" with scenarios {
  with_loan(() => {
    _ = output_of("{crack} a.jpg")
    expect refusal_of("show L9") == "there is no artwork L9"
    expect refusal_of("attach L1 2 b.png") == "that artwork has no change 2"
    expect refusal_of("detach L1 1 b.png") == "that change has no photo b.png"
  })
}

test "a note needs an editor, and a change to go on" with scenarios {
  with_loan(() => {
    expect refusal_of("note L1 1") == "that artwork has no change 1"
    _ = output_of(crack)
    expect refusal_of("note L1 1") == "set EDITOR or VISUAL to the editor that you write notes in"
  })
}

test "a damaged register is reported, and isn't overwritten" with scenarios {
  with_loan(() => {
    write_file("data/register.json", `{"lenders": [`)
    expect refusal_of("lender Tate tom@tate.example")
      == `"data/register.json" can't be read: must be JSON, but ends too soon`
    expect read_file("data/register.json") == `{"lenders": [`
  })
}

table Edit | arguments: Str {
  lender   | "lender Tate tom@tate.example"
  artwork  | "artwork L2 --title Vase --lender 'Musée Nord'"
  record   | "record L1 --what Dent --where Frame --date 2027-01-06 a.jpg b.png"
  attach   | "attach L1 1 b.png"
  detach   | "detach L1 1 a.jpg"
  discard  | "discard L1 1"
}

const reads: List<Text> = ["list", "show L1"]

test "two commands at once act as if one ran after the other" (first: Edit, second: Edit)
    with scenarios {
  with_loan(() => {
    _ = output_of("{crack} a.jpg")
    check_concurrent(first.arguments, second.arguments, reads: reads)
  })
}

test "whatever fails, a command happens completely or not at all" with scenarios {
  with_loan(() => {
    _ = output_of("{crack} a.jpg")
    check_all_or_nothing(each(Edit.all).arguments, reads: reads)
  })
}
