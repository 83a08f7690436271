// These tests are of what the commands share: reading a trace, and the exit codes. Each command's
// own tests, and the help's, are in commands/.
import server/scenarios { run_command, start_command }
import ./commands/helpers { heard_too_late, printed, refused, with_tool }

test "a bad trace exits with 1, and a bad command line or file with 2" with scenarios {
  with_tool(() => {
    expect run_command("alarms - fixed:1", input: "end 5\nend 6")
      == refused(1, "line 2: the end was already given")
    expect run_command("alarms - fixed:1", input: "end 5")
      == refused(1, "the trace needs a line that says: interval TICKS")
    expect run_command("alarms x fixed:1") == refused(2, "\"x\": no such file or folder")

    bad_setting = run_command("alarms in normal:0")
    expect bad_setting.exit_code == 2 and bad_setting.stderr.contains("a threshold above 0")
    expect run_command("--help").stdout.contains("usage")
  })
}

test "a reader that goes away ends the tool with 141" with scenarios {
  with_tool(() => {
    process = start_command("alarms in fixed:150")
    process.close_output()
    expect process.wait_for_exit(1m) == 141
  })
}

test "each command refuses a machine that's heard over ten intervals after its crash"
    with scenarios {
  command = each("compare - fixed:150", "tune -", "alarms - fixed:150", "watch - a fixed:150")
  input = "end 2000\nbeat a 0 100 200 1251\ncrash a 250\ninterval 100\n"
  with_tool(() => {
    expect run_command(command, input: input) == refused(1, "line 3: {heard_too_late}")
  })
}

test "a heartbeat exactly ten intervals after the crash is scored" with scenarios {
  input = "end 2000\nbeat a 0 100 200 1250\ncrash a 250\ninterval 100\n"
  with_tool(() => {
    expect run_command("alarms - fixed:150", input: input) == printed("""
      machine  last heard  alarm  cleared  verdict
      a               200    350     1250  true, but cleared by a delayed heartbeat
      a              1250   1400        -  detected the crash at 250, with a delay of 1150
      """)
  })
}

test "a lone CR ends a comment, and counts as one line ending" with scenarios {
  commented = "interval 100\nend 1000\nbeat a 0 100 200 # x\rcrash a 250\n"
  mistaken = "interval 100\r\nend 1000\r# note\n\rbeat a 0 100\r\ncrash a soon\n"
  with_tool(() => {
    expect run_command("alarms - fixed:200", input: commented) == printed("""
      machine  last heard  alarm  cleared  verdict
      a               200    400        -  detected the crash at 250, with a delay of 150
      """)
    expect run_command("alarms - fixed:200", input: mistaken)
      == refused(1, "line 6: a tick must be a whole number from 0 to 4,000,000,000,000,000")
  })
}
