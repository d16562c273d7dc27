// Runs the real main on a simulated machine. The tests that do so are in end_to_end/, by subject.
import server/scenarios { CommandResult, run_command }
import ./plain/simulation as plain

// The three parcels of brie end just under, at and just over the limit.
pub const sample = """
  limit 3
  depot leeds rate 60
  depot york rate 6000
  truck leeds york at 0:10 travel 30
  parcels brie leeds york at 0 count 3
  parcels cod leeds york at 0:10
  """

pub fn with_tool(scene: fn()) {
  scenarios.run(main, autostart: false, files: [("sample", sample)], scene)
}

// Runs a command on the file's own groups and on one thread, which have to print the same.
pub fn expect_output(command: Str, file: Str, expected: Str) {
  with_tool(() => {
    expect run_command("{command} -", input: file) == CommandResult { stdout: expected }
    expect run_command("{command} - -j 1", input: file) == CommandResult { stdout: expected }
    expect run_command("verify -", input: file).exit_code == 0
  })
}

// The whole report is the same from run to run only on one thread.
pub fn expect_report(file: Str, top: Int, expected: Str) {
  with_tool(() => {
    expect run_command("report - --threads 1 --top {top}", input: file)
      == CommandResult { stdout: expected }
  })
}

// The plain version is given the same file, or else `plain_file`.
pub fn expect_plain_output(file: Str, options: Str, plain_file: Str? = none) {
  expected = plain.output(plain_file else file, 7)
  with_tool(() => {
    expect run_command("parcels - {options}", input: file).stdout == expected.parcels
    expect run_command("history - {options}", input: file).stdout == expected.history

    report = run_command("report - {options} --top 7", input: file).stdout
    expect report.cut_text("\nPromise traffic").0 == expected.report
    expect run_command("verify - {options}", input: file).exit_code == 0
  })
}

pub fn refused(message: Str) -> CommandResult {
  CommandResult { exit_code: 2, stderr: "depots: {message}\n" }
}

// Every command has to refuse the file, whether it's named or piped.
pub fn expect_refusal(file: [u8], message: Str) {
  with_tool(() => {
    scenarios.write_file("refused", file)
    for command in ["report", "parcels", "history", "verify"] {
      expect run_command("{command} refused") == refused(message)
      if file.utf8() is some(input) {
        expect run_command("{command} -", input: input) == refused(message)
      }
    }
  })
}
