// Runs the whole command on a simulated machine, for a test that says `with scenarios`.
import server/scenarios { CommandResult, run_command, write_file }
import ./main

pub fn failure(message: Str) -> CommandResult {
  CommandResult { exit_code: 2, stderr: "{message}\n" }
}

// The manuscript is on standard input. `list` and `journal` are the texts of the other two files.
pub fn expect_run(input: Str, list: Str, expected: CommandResult, journal: Str? = none) {
  scenarios.run(main.main, autostart: false, files: [("list.csv", list)], () => {
    var options = "--species list.csv"
    if journal is some(file) {
      write_file("style.txt", file)
      options.add(" --style style.txt")
    }

    expect run_command(options, input: input) == expected
  })
}
