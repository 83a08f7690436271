import server/scenarios { run_command }
import ./helpers { refused, with_tool }

test "each command offers auto in its help, and refuses any other word" with scenarios {
  command = each("compare in", "tune in", "alarms in normal:8", "watch in db normal:8")
  message = "--min-deviation must be from 1 to 4,000,000,000,000,000 whole ticks, or auto"
  with_tool(() => {
    expect run_command("{command} --help").stdout.contains("--min-deviation TICKS|auto")
    for word in ["Auto", "automatic", "0", "1.5", "4000000000000001"] {
      expect run_command("{command} --min-deviation {word}") == refused(2, "{message} (see --help)")
    }
  })
}

test "every option that a command's help lists is refused if it's given twice" with scenarios {
  command = each("generate", "compare in", "tune in", "alarms in fixed:1", "watch in db fixed:1")
  with_tool(() => {
    options = run_command("{command} --help").stdout
      .lines()
      .filter(line => line.starts_with("  --"))
      .map(line => Text(line.trim().cut(' ').0))
    expect options.size > 0
    for option in options {
      for again in ["{option} 5", "{option}=6"] {
        expect run_command("{command} {option} 5 {again}")
          == refused(2, "{option} was given twice (see --help)")
      }
    }
  })
}

test "tune's help says that the check trace can be standard input" with scenarios {
  with_tool(() => {
    expect run_command("tune --help").stdout.contains("hold on it (- for standard input)\n")
  })
}

test "no command's help offers standard output for a trace" with scenarios {
  command = each("", "generate", "compare", "tune", "alarms", "watch")
  with_tool(() => {
    run = run_command("{command} --help")
    expect run.exit_code == 0 and run.stdout.starts_with("usage: suspicion {command}")
    expect not run.stdout.contains("output")
  })
}
