// Helpers for the tests that run the real main on a simulated machine.
import server/scenarios { run_command }
import ./fake_server
import ./main

pub const crack = "record L1 --what 'New crack' --where 'Lower left' --date 2027-01-05"

// Runs `scene` on a machine whose register has one lender, and its artwork L1.
pub fn with_loan(scene: fn()) {
  settings: List<Text> = fake_server.server_settings + ["CONDITION_DATA=data"]
  files: [(Str, [u8])] = [("a.jpg", "first"), ("b.png", "second"), ("old/a.jpg", "third")]
  scenarios.run(
    main.main,
    beside: fake_server.serve,
    autostart: false,
    settings: settings.map(setting => setting[..]),
    files: files,
    () => {
      _ = output_of("lender 'Musée Nord' ines@nord.example")
      _ = output_of("artwork L1 --title 'Harbour at Dusk' --lender 'Musée Nord'")
      scene()
    },
  )
}

// Runs a command that has to succeed.
pub fn output_of(arguments: Str) -> Text {
  ran = run_command(arguments)
  expect ran.stderr == "" and ran.exit_code == 0
  ran.stdout
}

// Runs a command that has to be refused, and returns the reason.
pub fn refusal_of(arguments: Str, exit_code: Int = 1) -> Text {
  ran = run_command(arguments)
  expect ran.exit_code == exit_code
  ran.stderr.trim_prefix("condition: ").trim_end()
}
