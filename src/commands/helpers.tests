// The traces and helpers for tests that run the real main on a simulated machine.
import server/scenarios { CommandResult, run_command }
import ../main

const sample = """
  interval 100
  end 2000
  beat web 0 100 200 300 520 600 700 800 900 1000 1100 1200 1300 1400 1500 1600 1700 1800 1900 2000
  beat db 50 150 250 350 450
  crash db 480
  """

pub const pause = """
  interval 100
  end 1000
  beat web 0 100 200 300 520 600 700 800 900 1000
  beat db 50 150 250 350 450
  crash db 480
  """

// Each machine has enough heartbeats for `auto` to measure it.
pub const mixed = """
  interval 100
  end 2400
  beat calm 0 100 202 300 400 501 600 700 800 900 1000 1100 1200 1315 1415 1515 1615
  crash calm 1650
  beat noisy 10 110 190 315 405 515 615 710 815 915 1010 1110 1210 1310 1460 1560 1660 1760
  crash noisy 1800
  """

pub const heard_too_late = "this machine is heard more than 10 intervals after its crash."
  + " Check the crash's tick, or give a restarted machine a new name"

// Runs a test's commands on a machine that starts with these files.
pub fn with_tool(scene: fn()) {
  scenarios.run(main.main, autostart: false, files: [("in", sample), ("pause.trace", pause)], scene)
}

pub fn printed(lines: Str) -> CommandResult { CommandResult { stdout: "{lines}\n" } }

pub fn refused(exit_code: u8, message: Str) -> CommandResult {
  CommandResult { exit_code, stderr: "suspicion: {message}\n" }
}

pub fn last_line(arguments: Str, input: Str = "") -> Text {
  run = run_command(arguments, input: input)
  expect run.exit_code == 0
  run.stdout.lines().last() else panic("nothing was printed")
}
