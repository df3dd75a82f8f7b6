// These tests run the real main on a simulated machine.
import server/scenarios { CommandResult, run_command, write_file }

const example_sample: Str = embed "../example/sample.csv"
const example_sizes: Str = embed "../example/sizes.csv"

fn with_tool(scene: fn()) {
  scenarios.run(
    main,
    autostart: false,
    files: [("sample", example_sample), ("sizes", example_sizes)],
    scene,
  )
}

fn refused(message: Str) -> CommandResult {
  CommandResult { exit_code: 2, stderr: "kiwisize: {message}\n" }
}

test "a file that can't be used is named" with scenarios {
  with_tool(() => {
    expect run_command("--sample sample --sizes gone") == refused("gone: no such file or folder")
    write_file("sizes", example_sizes.replace("39,39", "39,0"))
    expect run_command("--sample sample --sizes sizes")
      == refused("sizes: count: must be 1 to 10000, on line 3")
  })
}
