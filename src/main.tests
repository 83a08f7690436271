// These tests run the real main on a simulated machine.
import server/scenarios { run_command, start_command }
import ./commands/helpers { heard_too_late, last_line, mixed, pause, printed, refused, with_tool }

test "alarms gives each alarm's verdict" with scenarios {
  input = """
    interval 5
    end 100
    beat slow 70 85 95
    beat dead 0 30
    crash dead 5
    beat early 0
    crash early 11
    beat late 95
    crash late 96
    """
  with_tool(() => {
    expect run_command("alarms - fixed:10", input: input) == printed("""
      machine  last heard  alarm  cleared  verdict
      slow             70     80       85  false alarm
      dead              0     10       30  true, but cleared by a delayed heartbeat
      dead             30     40        -  detected the crash at 5, with a delay of 35
      early             0     10        -  false alarm, until the crash at 11 made it true
      late             95      -        -  missed the crash at 96
      """)
    expect run_command("alarms - normal:8", input: "interval 5\nend 5\nbeat a 0")
      == printed("normal:8 raised no alarms, and no machine crashed.")
  })
}

test "a larger least deviation makes a normal detector more patient" with scenarios {
  with_tool(() => {
    // A surprise of 3 is 3.09 deviations past the mean gap.
    expect run_command("alarms in normal:3:2") == printed("""
      machine  last heard  alarm  cleared  verdict
      web             300    416      520  false alarm
      db              450    566        -  detected the crash at 480, with a delay of 86
      """)
    expect run_command("alarms in normal:3:2 --min-deviation 40") == printed("""
      machine  last heard  alarm  cleared  verdict
      db              450    674        -  detected the crash at 480, with a delay of 194
      """)
  })
}

test "compare shows the trade, and names the best setting" with scenarios {
  with_tool(() => {
    expect run_command("compare in fixed:90 fixed:150 fixed:250 exponential:1 fixed:1600")
      == printed("""
        2 machines, 25 heartbeats and 1 crash, up to tick 2000.

                        false     time   missed   mean  worst
        setting        alarms  accused  crashes  delay  delay       jumpy|slow
        fixed:90           22   13.99%        0   60.0     60  !!!!!!!!!!|###         over allowance
        fixed:150           1    2.88%        0  120.0    120         !!!|######      over allowance
        fixed:250           0       0%        0  220.0    220            |##########
        exponential:1       0       0%        0  201.0    201            |##########  <- best
        fixed:1600          0       0%        1      -      -            |            missed a crash

        Allowance: 0 false alarms.
        Best tested: exponential:1, with 0 false alarms and a mean delay of 201.0 ticks.
        """)
  })
}

test "compare goes by the allowance, and has settings of its own" with scenarios {
  with_tool(() => {
    expect last_line("compare in fixed:90 fixed:150 fixed:250 --allow 1")
      == "Best tested: fixed:150, with 1 false alarm and a mean delay of 120.0 ticks."

    // web's pause reaches a surprise of 13.6. For db, 16 is 8.22 deviations of 14.4 past 100.
    expect last_line("compare in")
      == "Best tested: normal:16, with 0 false alarms and a mean delay of 189.0 ticks."
    expect last_line("compare in normal:3:2 --min-deviation 40")
      == "Best tested: normal:3:2, with 0 false alarms and a mean delay of 194.0 ticks."
    expect run_command("compare in --allow -1").exit_code == 2
  })
}

test "a huge mean delay is right to its last digit" with scenarios {
  // Two of the three delays are one tick longer than the timeout.
  input = """
    interval 1
    end 4000000000000000
    beat a 0
    beat b 1
    beat c 1
    crash a 0
    crash b 0
    crash c 0
    """
  with_tool(() => {
    expect last_line("compare - fixed:3e15", input).words().list().last_items(2).join(" ")
      == "3000000000000000.7 ticks."
  })
}

test "compare says why no setting is best" with scenarios {
  with_tool(() => {
    expect last_line("compare in fixed:90").contains("each one is over the allowance")
    expect last_line("compare in fixed:90 fixed:1600").contains("missed a crash")
    expect last_line("compare -", "interval 5\nend 0\nbeat a 0").contains("no machine crashed")
  })
}

test "a generated trace can be compared" with scenarios {
  with_tool(() => {
    generated = run_command("generate --machines 2 --duration 50000 --jitter 0 --pauses 0")
    expect last_line("compare - fixed:999 fixed:1000 fixed:1001", generated.stdout)
      .starts_with("Best tested: fixed:1000, with 0 false alarms")
    expect run_command("generate --machines 2 --crashes 3")
      == refused(2, "--crashes is more than --machines (see --help)")
  })
}

test "watch shows suspicion rising through a silence, and dropping at a heartbeat" with scenarios {
  with_tool(() => {
    expect run_command("watch in db fixed:150 normal:3:2 --from 400 --to 800 --step 50")
      == printed("""
           tick  silence  truth     fixed:150    normal:3:2
            400       50  healthy      50.000         0.000
            450        0  healthy       0.000         0.000
            500       50  crashed      50.000         0.000
            550      100  crashed     100.000         0.301
            600      150  crashed     150.000 !      23.118 !
            650      200  crashed     200.000 !      88.560 !
            700      250  crashed     250.000 !     197.309 !
            750      300  crashed     300.000 !     349.437 !
            800      350  crashed     350.000 !     544.966 !

        A ! marks suspicion that has reached its threshold.
        """)
    expect run_command("watch in dv fixed:1") == refused(2, "the trace has no machine named dv")
    expect run_command("watch in db fixed:1 --to 2001") == refused(2, "the trace ends at 2000")
  })
}

test "watch shows the alarm when it's asked to stop on the alarm's tick" with scenarios {
  with_tool(() => {
    expect last_line("alarms in normal:8").words().get(2) == "632"
    shown = run_command("watch in db normal:8 --to 632").stdout.lines()
    expect shown[shown.size - 3].words().list() == ["632", "182", "crashed", "8.174", "!"]
  })
}

test "watch goes by the least deviation too" with scenarios {
  with_tool(() => {
    // A silence of 220 is 3 deviations of 40 past the mean gap.
    shown = run_command("watch in db normal:3:2 --from 670 --to 670 --min-deviation 40").stdout
    expect shown.lines()[1].words().list() == ["670", "220", "crashed", "2.869"]
  })
}

test "watch's first mark is on the tick of the alarm" with scenarios {
  setting = each("fixed:133.5", "exponential:0.7", "normal:0.1", "normal:8", "normal:400")
  with_tool(() => {
    alarm = last_line("alarms in {setting}").words().get(2)?.to_int() else panic("no alarm")
    shown = run_command("watch in db {setting} --from {alarm - 1} --to {alarm}").stdout.lines()
    expect not shown[1].ends_with("!") and shown[2].ends_with("!")
  })
}

test "a bad trace exits with 1, and a bad command line or file with 2" with scenarios {
  with_tool(() => {
    expect run_command("alarms - fixed:1", input: "end 5\nend 6")
      == refused(1, "line 2: the end was already given")
    expect run_command("alarms - fixed:1", input: "end 5")
      == refused(1, "the trace needs a line that says: interval TICKS")
    expect run_command("alarms x fixed:1") == refused(2, "\"x\": no such file or folder")

    bad_setting = run_command("alarms in normal:0")
    expect bad_setting.exit_code == 2 and bad_setting.stderr.contains("a threshold above 0")
    expect run_command("--help").stdout.contains("usage")
  })
}

test "a threshold that's too small to date an alarm by is refused" with scenarios {
  input = "interval 1000000\nend 9000000\nbeat a 0 1000000 2000000"
  with_tool(() => {
    // A surprise of 1e-307 is 37.45709 deviations short of the mean gap.
    alarm = last_line("alarms - normal:1e-307:2 --min-deviation 10000", input)
    expect alarm.words().get(2) == "2625430"
    expect run_command("alarms - normal:5e-324:2 --min-deviation 10000", input: input).exit_code
      == 2
  })
}

test "a reader that goes away ends the tool with 141" with scenarios {
  with_tool(() => {
    process = start_command("alarms in fixed:150")
    process.close_output()
    expect process.wait_for_exit(1m) == 141
  })
}

test "auto gives each machine its own least deviation" with scenarios {
  with_tool(() => {
    expect run_command("alarms - normal:8:3 --min-deviation auto", input: mixed) == printed("""
      machine  last heard  alarm  cleared  verdict
      calm           1200   1312     1315  false alarm
      calm           1615   1727        -  detected the crash at 1650, with a delay of 77
      noisy          1760   1984        -  detected the crash at 1800, with a delay of 184
      """)
  })
}

test "auto measures just the first ten real gaps, and has the default with fewer" with scenarios {
  input = """
    interval 100
    end 2400
    beat even 0 100 200 300 400 500 600 700 800 900 1000
    crash even 1050
    beat late 1 105 201 301 401 501 601 701 801 901 1001 1041 1141 1241 1341
    crash late 1350
    beat nine 2 127 207 307 407 507 607 707 807 907
    beat nine 127
    crash nine 950
    beat ten 3 128 228 328 428 528 628 728 828 928 1008
    crash ten 1050
    """
  with_tool(() => {
    expect run_command("alarms - normal:8:3 --min-deviation auto", input: input) == printed("""
      machine  last heard  alarm  cleared  verdict
      even           1000   1106        -  detected the crash at 1050, with a delay of 56
      late           1341   1464        -  detected the crash at 1350, with a delay of 114
      nine            907   1036        -  detected the crash at 950, with a delay of 86
      ten            1008   1225        -  detected the crash at 1050, with a delay of 175
      """)
  })
}

test "watch goes by auto" with scenarios {
  command = "watch - noisy fixed:250 exponential:1 normal:8:3 normal:8"
    + " --from 1800 --to 2000 --step 50 --min-deviation auto"
  with_tool(() => {
    expect run_command(command, input: mixed) == printed("""
         tick  silence  truth     fixed:250    exponential:1    normal:8:3      normal:8
         1800       40  crashed      40.000            0.169         0.001         0.000
         1850       90  crashed      90.000            0.380         0.170         0.144
         1900      140  crashed     140.000            0.592         1.461         1.349
         1950      190  crashed     190.000            0.804         4.667         4.446
         2000      240  crashed     240.000            1.015 !      10.006 !       9.671 !

      A ! marks suspicion that has reached its threshold.
      """)
  })
}

test "auto changes no reading before the eleventh heartbeat" with scenarios {
  command = "watch - noisy normal:8:3 --from 10 --to 1009 --step 37"
  with_tool(() => {
    usual = run_command(command, input: mixed)
    expect usual.exit_code == 0
    expect run_command("{command} --min-deviation auto", input: mixed) == usual
  })
}

test "compare goes by auto" with scenarios {
  command = "compare - fixed:250 exponential:1 normal:1:3 normal:8:3 --min-deviation auto"
  input = """
    interval 100
    end 2400
    beat noisy 10 110 190 315 405 515 615 710 815 915 1010 1110 1210 1310 1460 1560 1660 1760
    crash noisy 1800
    """
  with_tool(() => {
    expect run_command(command, input: input) == printed("""
      1 machine, 18 heartbeats and 1 crash, up to tick 2400.

                      false     time   missed   mean  worst
      setting        alarms  accused  crashes  delay  delay       jumpy|slow
      fixed:250           0       0%        0  210.0    210            |##########
      exponential:1       0       0%        0  197.0    197            |##########
      normal:1:3          1    1.17%        0   89.0     89  !!!!!!!!!!|#####       over allowance
      normal:8:3          0       0%        0  184.0    184            |#########   <- best

      Allowance: 0 false alarms.
      Best tested: normal:8:3, with 0 false alarms and a mean delay of 184.0 ticks.
      """)
  })
}

test "each command offers auto in its help, and refuses any other word" with scenarios {
  command = each("compare in", "tune in", "alarms in normal:8", "watch in db normal:8")
  message = "--min-deviation must be from 1 to 4,000,000,000,000,000 whole ticks, or auto"
  with_tool(() => {
    expect run_command("{command} --help").stdout.contains("--min-deviation TICKS|auto")
    for word in ["Auto", "automatic", "0", "1.5", "4000000000000001"] {
      expect run_command("{command} --min-deviation {word}") == refused(2, "{message} (see --help)")
    }
  })
}

test "each command refuses a machine that's heard over ten intervals after its crash"
    with scenarios {
  command = each("compare - fixed:150", "tune -", "alarms - fixed:150", "watch - a fixed:150")
  input = "end 2000\nbeat a 0 100 200 1251\ncrash a 250\ninterval 100\n"
  with_tool(() => {
    expect run_command(command, input: input) == refused(1, "line 3: {heard_too_late}")
  })
}

test "a heartbeat exactly ten intervals after the crash is scored" with scenarios {
  input = "end 2000\nbeat a 0 100 200 1250\ncrash a 250\ninterval 100\n"
  with_tool(() => {
    expect run_command("alarms - fixed:150", input: input) == printed("""
      machine  last heard  alarm  cleared  verdict
      a               200    350     1250  true, but cleared by a delayed heartbeat
      a              1250   1400        -  detected the crash at 250, with a delay of 1150
      """)
  })
}

test "a practice trace gives its end last, so one that's cut short is refused" with scenarios {
  options = "--machines 2 --crashes 0 --jitter 0 --pauses 0 --interval 100 --duration 350"
  with_tool(() => {
    cut_short = run_command("generate").stdout.lines()[..390].join("\n")
    expect run_command("compare - fixed:3000", input: cut_short)
      == refused(1, "the trace needs a line that says: end TICK")
    expect run_command("generate {options}") == printed("""
      # A practice trace, from seed 1. Higher-numbered machines are noisier.
      interval 100

      beat m1 0 100 200 300

      beat m2 0 100 200 300

      end 350
      """)
  })
}

test "every option that a command's help lists is refused if it's given twice" with scenarios {
  command = each("generate", "compare in", "tune in", "alarms in fixed:1", "watch in db fixed:1")
  with_tool(() => {
    options = run_command("{command} --help").stdout
      .lines()
      .filter(line => line.starts_with("  --"))
      .map(line => Text(line.trim().cut(' ').0))
    expect options.size > 0
    for option in options {
      for again in ["{option} 5", "{option}=6"] {
        expect run_command("{command} {option} 5 {again}")
          == refused(2, "{option} was given twice (see --help)")
      }
    }
  })
}

test "a lone CR ends a comment, and counts as one line ending" with scenarios {
  commented = "interval 100\nend 1000\nbeat a 0 100 200 # x\rcrash a 250\n"
  mistaken = "interval 100\r\nend 1000\r# note\n\rbeat a 0 100\r\ncrash a soon\n"
  with_tool(() => {
    expect run_command("alarms - fixed:200", input: commented) == printed("""
      machine  last heard  alarm  cleared  verdict
      a               200    400        -  detected the crash at 250, with a delay of 150
      """)
    expect run_command("alarms - fixed:200", input: mistaken)
      == refused(1, "line 6: a tick must be a whole number from 0 to 4,000,000,000,000,000")
  })
}

test "tune's help says that the check trace can be standard input" with scenarios {
  with_tool(() => {
    expect run_command("tune --help").stdout.contains("hold on it (- for standard input)\n")
  })
}

test "no command's help offers standard output for a trace" with scenarios {
  command = each("", "generate", "compare", "tune", "alarms", "watch")
  with_tool(() => {
    run = run_command("{command} --help")
    expect run.exit_code == 0 and run.stdout.starts_with("usage: suspicion {command}")
    expect not run.stdout.contains("output")
  })
}
