// Runs the real main, and the real Python, on a simulated machine. main.tests tries the command
// itself, and command/ has a file of whole reports for each feature.
import server/scenarios { CommandResult, run_command, write_file }
import ./main

pub const example_sample: Str = embed "../example/sample.csv"
pub const example_sizes: Str = embed "../example/sizes.csv"

// Each is a file's whole text, and is saved under its field's name.
pub data Files { sample: Text, sizes: Text, contracts: Text? = none }

pub fn Files.example() -> Files { Files { sample: example_sample, sizes: example_sizes } }

// Gives the command these files, and `options` after them.
pub fn Files.run(self, options: Str) -> CommandResult {
  contracts = if @contracts is none { "" } else { " --contracts contracts" }
  var outcome = CommandResult {}
  @on_disk(() => {
    outcome = run_command("--sample sample --sizes sizes{contracts} {options}")
  })

  outcome
}

// Plays `scene` on a new machine that has these files, for a test that types the whole command.
pub fn Files.on_disk(self, scene: fn()) {
  scenarios.run(main.main, autostart: false, () => {
    write_file("sample", @sample)
    write_file("sizes", @sizes)
    if @contracts is some(text) { write_file("contracts", text) }
    scene()
  })
}

pub fn refused(message: Str) -> CommandResult {
  CommandResult { exit_code: 2, stderr: "kiwisize: {message}\n" }
}
