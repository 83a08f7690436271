import server/scenarios { run_command }
import ./helpers { last_line, printed, refused, with_tool }

test "a generated trace can be compared" with scenarios {
  with_tool(() => {
    generated = run_command("generate --machines 2 --duration 50000 --jitter 0 --pauses 0")
    expect last_line("compare - fixed:999 fixed:1000 fixed:1001", generated.stdout)
      .starts_with("Best tested: fixed:1000, with 0 false alarms")
    expect run_command("generate --machines 2 --crashes 3")
      == refused(2, "--crashes is more than --machines (see --help)")
  })
}

test "a practice trace gives its end last, so one that's cut short is refused" with scenarios {
  options = "--machines 2 --crashes 0 --jitter 0 --pauses 0 --interval 100 --duration 350"
  with_tool(() => {
    cut_short = run_command("generate").stdout.lines()[..390].join("\n")
    expect run_command("compare - fixed:3000", input: cut_short)
      == refused(1, "the trace needs a line that says: end TICK")
    expect run_command("generate {options}") == printed("""
      # A practice trace, from seed 1. Higher-numbered machines are noisier.
      interval 100

      beat m1 0 100 200 300

      beat m2 0 100 200 300

      end 350
      """)
  })
}
