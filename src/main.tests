// These tests run the real main on a simulated machine.
import server/scenarios {
  CommandResult, check_all_or_nothing, check_concurrent, read_file, run_command, write_file,
}

// Runs `scene` on a machine whose register has one lender, and its artwork L1.
fn with_loan(scene: fn()) {
  settings: [Str] = ["CONDITION_DATA=data"]
  scenarios.run(main, autostart: false, settings: settings, () => {
    _ = output_of("lender 'Musée Nord' ines@nord.example")
    _ = output_of("artwork L1 --title 'Harbour at Dusk' --lender 'Musée Nord'")
    scene()
  })
}

// Runs a command that has to succeed.
fn output_of(arguments: Str) -> Text {
  ran = run_command(arguments)
  expect ran.stderr == "" and ran.exit_code == 0
  ran.stdout
}

// Runs a command that has to be refused, and returns the reason.
fn refusal_of(arguments: Str, exit_code: Int = 1) -> Text {
  ran = run_command(arguments)
  expect ran.exit_code == exit_code
  ran.stderr.trim_prefix("condition: ").trim_end()
}

test "artworks are listed under their lenders" with scenarios {
  with_loan(() => {
    _ = output_of("lender Tate tom@tate.example")
    expect output_of("artwork L.20 --title Vase --lender 'MUSÉE NORD'") == "Added L.20.\n"
    expect output_of("lender tate new@tate.example")
      == "New reports for tate go to new@tate.example.\n"
    expect output_of("list") == """
      Musée Nord <ines@nord.example>
        L1    Harbour at Dusk
        L.20  Vase
      Tate <new@tate.example>

      """
  })
}

test "a lender or an artwork that makes no sense is refused" with scenarios {
  with_loan(() => {
    expect refusal_of("artwork l1 --title Vase --lender 'Musée Nord'")
      == "there is already an artwork l1"
    expect refusal_of("artwork L2 --title Vase --lender Tate") == "there is no lender Tate"
    expect refusal_of("artwork L2 --title ' ' --lender Tate", 2).contains("one line of text")
    expect refusal_of("lender Tate 'a@b.example,c@d.example'", 2).contains("has to be an address")
  })
}

test "a damaged register is reported, and isn't overwritten" with scenarios {
  with_loan(() => {
    write_file("data/register.json", `{"lenders": [`)
    expect refusal_of("lender Tate tom@tate.example")
      == `"data/register.json" can't be read: must be JSON, but ends too soon`
    expect read_file("data/register.json") == `{"lenders": [`
  })
}

table Edit | arguments: Str {
  lender   | "lender Tate tom@tate.example"
  artwork  | "artwork L2 --title Vase --lender 'Musée Nord'"
}

const reads: List<Text> = ["list"]

test "two commands at once act as if one ran after the other" (first: Edit, second: Edit)
    with scenarios {
  with_loan(() => check_concurrent(first.arguments, second.arguments, reads: reads))
}

test "whatever fails, a command happens completely or not at all" with scenarios {
  with_loan(() => check_all_or_nothing(each(Edit.all).arguments, reads: reads))
}
