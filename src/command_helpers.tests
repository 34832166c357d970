// For the tests that run the real command on a simulated machine.
import server/scenarios { CommandResult, run_command, write_file }
import ./main

pub const careless: Str = embed "../examples/careless.txt"

pub const pair = "founder ada@en 2\nendorse ada@en bob@de 1\n"

pub fn with_tool(scene: fn()) {
  scenarios.run(main.main, autostart: false, files: [("careless.txt", careless)], scene)
}

pub fn run_with_files(command: Str, roster: Str, changes: Str, input: Str = "") -> CommandResult {
  var ended = CommandResult {}
  with_tool(() => {
    write_file("roster.txt", roster)
    write_file("changes.txt", changes)
    ended = run_command(command, input: input)
  })

  ended
}
