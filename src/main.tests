// These tests run the real main on a simulated machine.
import server/scenarios { run_command, start_command }
import ./commands/helpers { heard_too_late, last_line, mixed, pause, printed, refused, with_tool }

test "a generated trace can be compared" with scenarios {
  with_tool(() => {
    generated = run_command("generate --machines 2 --duration 50000 --jitter 0 --pauses 0")
    expect last_line("compare - fixed:999 fixed:1000 fixed:1001", generated.stdout)
      .starts_with("Best tested: fixed:1000, with 0 false alarms")
    expect run_command("generate --machines 2 --crashes 3")
      == refused(2, "--crashes is more than --machines (see --help)")
  })
}

test "watch shows suspicion rising through a silence, and dropping at a heartbeat" with scenarios {
  with_tool(() => {
    expect run_command("watch in db fixed:150 normal:3:2 --from 400 --to 800 --step 50")
      == printed("""
           tick  silence  truth     fixed:150    normal:3:2
            400       50  healthy      50.000         0.000
            450        0  healthy       0.000         0.000
            500       50  crashed      50.000         0.000
            550      100  crashed     100.000         0.301
            600      150  crashed     150.000 !      23.118 !
            650      200  crashed     200.000 !      88.560 !
            700      250  crashed     250.000 !     197.309 !
            750      300  crashed     300.000 !     349.437 !
            800      350  crashed     350.000 !     544.966 !

        A ! marks suspicion that has reached its threshold.
        """)
    expect run_command("watch in dv fixed:1") == refused(2, "the trace has no machine named dv")
    expect run_command("watch in db fixed:1 --to 2001") == refused(2, "the trace ends at 2000")
  })
}

test "watch shows the alarm when it's asked to stop on the alarm's tick" with scenarios {
  with_tool(() => {
    expect last_line("alarms in normal:8").words().get(2) == "632"
    shown = run_command("watch in db normal:8 --to 632").stdout.lines()
    expect shown[shown.size - 3].words().list() == ["632", "182", "crashed", "8.174", "!"]
  })
}

test "watch goes by the least deviation too" with scenarios {
  with_tool(() => {
    // A silence of 220 is 3 deviations of 40 past the mean gap.
    shown = run_command("watch in db normal:3:2 --from 670 --to 670 --min-deviation 40").stdout
    expect shown.lines()[1].words().list() == ["670", "220", "crashed", "2.869"]
  })
}

test "watch's first mark is on the tick of the alarm" with scenarios {
  setting = each("fixed:133.5", "exponential:0.7", "normal:0.1", "normal:8", "normal:400")
  with_tool(() => {
    alarm = last_line("alarms in {setting}").words().get(2)?.to_int() else panic("no alarm")
    shown = run_command("watch in db {setting} --from {alarm - 1} --to {alarm}").stdout.lines()
    expect not shown[1].ends_with("!") and shown[2].ends_with("!")
  })
}

test "a bad trace exits with 1, and a bad command line or file with 2" with scenarios {
  with_tool(() => {
    expect run_command("alarms - fixed:1", input: "end 5\nend 6")
      == refused(1, "line 2: the end was already given")
    expect run_command("alarms - fixed:1", input: "end 5")
      == refused(1, "the trace needs a line that says: interval TICKS")
    expect run_command("alarms x fixed:1") == refused(2, "\"x\": no such file or folder")

    bad_setting = run_command("alarms in normal:0")
    expect bad_setting.exit_code == 2 and bad_setting.stderr.contains("a threshold above 0")
    expect run_command("--help").stdout.contains("usage")
  })
}

test "a reader that goes away ends the tool with 141" with scenarios {
  with_tool(() => {
    process = start_command("alarms in fixed:150")
    process.close_output()
    expect process.wait_for_exit(1m) == 141
  })
}

test "watch goes by auto" with scenarios {
  command = "watch - noisy fixed:250 exponential:1 normal:8:3 normal:8"
    + " --from 1800 --to 2000 --step 50 --min-deviation auto"
  with_tool(() => {
    expect run_command(command, input: mixed) == printed("""
         tick  silence  truth     fixed:250    exponential:1    normal:8:3      normal:8
         1800       40  crashed      40.000            0.169         0.001         0.000
         1850       90  crashed      90.000            0.380         0.170         0.144
         1900      140  crashed     140.000            0.592         1.461         1.349
         1950      190  crashed     190.000            0.804         4.667         4.446
         2000      240  crashed     240.000            1.015 !      10.006 !       9.671 !

      A ! marks suspicion that has reached its threshold.
      """)
  })
}

test "auto changes no reading before the eleventh heartbeat" with scenarios {
  command = "watch - noisy normal:8:3 --from 10 --to 1009 --step 37"
  with_tool(() => {
    usual = run_command(command, input: mixed)
    expect usual.exit_code == 0
    expect run_command("{command} --min-deviation auto", input: mixed) == usual
  })
}

test "each command offers auto in its help, and refuses any other word" with scenarios {
  command = each("compare in", "tune in", "alarms in normal:8", "watch in db normal:8")
  message = "--min-deviation must be from 1 to 4,000,000,000,000,000 whole ticks, or auto"
  with_tool(() => {
    expect run_command("{command} --help").stdout.contains("--min-deviation TICKS|auto")
    for word in ["Auto", "automatic", "0", "1.5", "4000000000000001"] {
      expect run_command("{command} --min-deviation {word}") == refused(2, "{message} (see --help)")
    }
  })
}

test "each command refuses a machine that's heard over ten intervals after its crash"
    with scenarios {
  command = each("compare - fixed:150", "tune -", "alarms - fixed:150", "watch - a fixed:150")
  input = "end 2000\nbeat a 0 100 200 1251\ncrash a 250\ninterval 100\n"
  with_tool(() => {
    expect run_command(command, input: input) == refused(1, "line 3: {heard_too_late}")
  })
}

test "a heartbeat exactly ten intervals after the crash is scored" with scenarios {
  input = "end 2000\nbeat a 0 100 200 1250\ncrash a 250\ninterval 100\n"
  with_tool(() => {
    expect run_command("alarms - fixed:150", input: input) == printed("""
      machine  last heard  alarm  cleared  verdict
      a               200    350     1250  true, but cleared by a delayed heartbeat
      a              1250   1400        -  detected the crash at 250, with a delay of 1150
      """)
  })
}

test "a practice trace gives its end last, so one that's cut short is refused" with scenarios {
  options = "--machines 2 --crashes 0 --jitter 0 --pauses 0 --interval 100 --duration 350"
  with_tool(() => {
    cut_short = run_command("generate").stdout.lines()[..390].join("\n")
    expect run_command("compare - fixed:3000", input: cut_short)
      == refused(1, "the trace needs a line that says: end TICK")
    expect run_command("generate {options}") == printed("""
      # A practice trace, from seed 1. Higher-numbered machines are noisier.
      interval 100

      beat m1 0 100 200 300

      beat m2 0 100 200 300

      end 350
      """)
  })
}

test "every option that a command's help lists is refused if it's given twice" with scenarios {
  command = each("generate", "compare in", "tune in", "alarms in fixed:1", "watch in db fixed:1")
  with_tool(() => {
    options = run_command("{command} --help").stdout
      .lines()
      .filter(line => line.starts_with("  --"))
      .map(line => Text(line.trim().cut(' ').0))
    expect options.size > 0
    for option in options {
      for again in ["{option} 5", "{option}=6"] {
        expect run_command("{command} {option} 5 {again}")
          == refused(2, "{option} was given twice (see --help)")
      }
    }
  })
}

test "a lone CR ends a comment, and counts as one line ending" with scenarios {
  commented = "interval 100\nend 1000\nbeat a 0 100 200 # x\rcrash a 250\n"
  mistaken = "interval 100\r\nend 1000\r# note\n\rbeat a 0 100\r\ncrash a soon\n"
  with_tool(() => {
    expect run_command("alarms - fixed:200", input: commented) == printed("""
      machine  last heard  alarm  cleared  verdict
      a               200    400        -  detected the crash at 250, with a delay of 150
      """)
    expect run_command("alarms - fixed:200", input: mistaken)
      == refused(1, "line 6: a tick must be a whole number from 0 to 4,000,000,000,000,000")
  })
}

test "tune's help says that the check trace can be standard input" with scenarios {
  with_tool(() => {
    expect run_command("tune --help").stdout.contains("hold on it (- for standard input)\n")
  })
}

test "no command's help offers standard output for a trace" with scenarios {
  command = each("", "generate", "compare", "tune", "alarms", "watch")
  with_tool(() => {
    run = run_command("{command} --help")
    expect run.exit_code == 0 and run.stdout.starts_with("usage: suspicion {command}")
    expect not run.stdout.contains("output")
  })
}
