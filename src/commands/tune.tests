import server/scenarios { run_command }
import ./helpers { heard_too_late, last_line, mixed, pause, printed, refused, with_tool }

test "tune finds each kind's quickest threshold, and marks the best" with scenarios {
  with_tool(() => {
    expect run_command("tune pause.trace") == printed("""
      2 machines, 15 heartbeats and 1 crash, up to tick 1000.

                                 false     time   missed   mean  worst
      allow  setting            alarms  accused  crashes  delay  delay
          0  fixed:220               0       0%        0  190.0    190
          0  exponential:0.952       0       0%        0  190.0    190
          0  normal:13.584           0       0%        0  179.0    179  <- best
      """)
  })
}

test "tune has a row for each allowance, kind and window, in order" with scenarios {
  input = """
    interval 100
    end 1500
    beat calm 0 100 200 300 400 500 600
    crash calm 610
    beat noisy 0 80 210 290 430 500 650 720 860 940 1100 1180 1320 1400
    """
  with_tool(() => {
    expect run_command("tune - --allow 2,0,2 --window 100,3 --min-deviation 20", input: input)
      == printed("""
        2 machines, 21 heartbeats and 1 crash, up to tick 1500.

                                     false     time   missed   mean  worst
        allow  setting              alarms  accused  crashes  delay  delay
            0  fixed:160                 0       0%        0  150.0    150
            0  exponential:0.715:3       0       0%        0  155.0    155
            0  exponential:0.667         0       0%        0  144.0    144
            0  normal:1.661:3            0       0%        0  131.0    131
            0  normal:1.421              0       0%        0  126.0    126  <- best
            2  fixed:140                 2    1.42%        0  130.0    130
            2  exponential:0.625:3       2    1.42%        0  134.0    134
            2  exponential:0.616         2    0.99%        0  132.0    132
            2  normal:1.345:3            2    0.62%        0  124.0    124  <- best
            2  normal:1.346              2    0.24%        0  124.0    124
        """)
  })
}

test "tune spends no false alarm that doesn't buy time" with scenarios {
  input = """
    interval 100
    end 900
    beat a 0 100 250 350
    crash a 600
    """
  with_tool(() => {
    expect run_command("tune - --allow 0,4", input: input) == printed("""
      1 machine, 4 heartbeats and 1 crash, up to tick 900.

                                 false     time   missed   mean  worst
      allow  setting            alarms  accused  crashes  delay  delay
          0  fixed:250               0       0%        0    0.0      0  <- best
          0  exponential:0.984       0       0%        0    0.0      0
          0  normal:7.604            0       0%        0    0.0      0
          4  fixed:250               0       0%        0    0.0      0  <- best
          4  exponential:0.984       0       0%        0    0.0      0
          4  normal:7.604            0       0%        0    0.0      0
      """)
  })
}

test "tune shows the lowest threshold within the allowance if nothing crashed" with scenarios {
  input = """
    interval 100
    end 560
    beat a 0 100 230 330 500
    """
  with_tool(() => {
    expect run_command("tune - --allow 0,1,9", input: input) == printed("""
      1 machine, 5 heartbeats and 0 crashes, up to tick 560.

                                 false     time   missed   mean  worst
      allow  setting            alarms  accused  crashes  delay  delay
          0  fixed:170               0       0%        0      -      -
          0  exponential:0.693       0       0%        0      -      -
          0  normal:3.124            0       0%        0      -      -
          1  fixed:130               1    7.13%        0      -      -
          1  exponential:0.561       1    5.88%        0      -      -
          1  normal:1.11             1    6.24%        0      -      -
          9  fixed:1                 5   99.11%        0      -      -
          9  exponential:0.001       5   99.11%        0      -      -
          9  normal:0.001            5   64.17%        0      -      -

      No setting is best: no machine crashed, so there are no delays to compare.
      """)
  })
}

test "tune says when a kind has no threshold that qualifies" with scenarios {
  input = """
    interval 10
    end 5100
    beat a 0 10 20 30 5030 5040 5050 5060 5070 5080 5090 5100
    beat b 5000 5010 5020
    crash b 5025
    """
  with_tool(() => {
    expect run_command("tune - --allow 0,1 --window 2", input: input) == printed("""
      2 machines, 15 heartbeats and 1 crash, up to tick 5100.

                                     false     time   missed   mean  worst
      allow  setting                alarms  accused  crashes  delay  delay
          0  fixed:5000                  0       0%        1      -      -  missed a crash
          0  exponential:217.104:2       0       0%        1      -      -  missed a crash
          0  normal:1000000:2            1   55.48%        1      -      -  over allowance
          1  fixed:10                    1   97.35%        0    5.0      5  <- best
          1  exponential:0.391:2         1   97.35%        0    5.0      5
          1  normal:0.161:2              1   97.35%        0    5.0      5
      """)
  })
}

test "tune --check scores the same settings on a second trace, with its own interval"
    with scenarios {
  input = """
    interval 120
    end 1400
    beat web 0 120 240 360 590 710 830 950 1070 1190 1310
    beat db 60 180 300 420 540
    crash db 600
    """
  with_tool(() => {
    expect run_command("tune pause.trace --allow 0,1 --check -", input: input) == printed("""
      2 machines, 15 heartbeats and 1 crash, up to tick 1000.

                                 false     time   missed   mean  worst
      allow  setting            alarms  accused  crashes  delay  delay
          0  fixed:220               0       0%        0  190.0    190
          0  exponential:0.952       0       0%        0  190.0    190
          0  normal:13.584           0       0%        0  179.0    179  <- best
          1  fixed:100               1    8.39%        0   70.0     70  <- best
          1  exponential:0.43        1    8.39%        0   70.0     70
          1  normal:0.288            1    8.39%        0   70.0     70

      Checked on 2 machines, 16 heartbeats and 1 crash, up to tick 1400.

                                 false     time   missed   mean  worst
      allow  setting            alarms  accused  crashes  delay  delay
          0  fixed:220               1    0.52%        0  160.0    160  over allowance
          0  exponential:0.952       0       0%        0  204.0    204  held
          0  normal:13.584           0       0%        0  191.0    191  held
          1  fixed:100              14   20.09%        0   40.0     40  over allowance
          1  exponential:0.43        8    6.08%        0   59.0     59  over allowance
          1  normal:0.288            3    5.77%        0   60.0     60  over allowance
      """)
  })
}

test "the check trace changes nothing in the first report" with scenarios {
  first = each(pause, "interval 100\nend 560\nbeat a 0 100 230 330 500")
  with_tool(() => {
    alone = run_command("tune - --allow 0,1", input: first).stdout
    checked = run_command("tune - --allow 0,1 --check in", input: first).stdout
    expect checked.starts_with("{alone}\nChecked on 2 machines, 25 heartbeats")
  })
}

test "a checked row can miss a crash, and holds if there was none to miss" with scenarios {
  quiet = "interval 100\nend 150\nbeat a 0 100"
  with_tool(() => {
    expect last_line("tune in --check -", quiet).ends_with("-  held")
    expect last_line("tune in --check -", "{quiet}\ncrash a 120").ends_with("-  missed a crash")
  })
}

test "tune goes by auto, and measures the check trace's machines afresh" with scenarios {
  command = "tune mixed.trace --window 3 --check - --min-deviation auto"
  input = """
    interval 100
    end 2400
    beat calm 0 130 200 310 400 500 600 700 800 900 1000 1100 1200 1360 1460 1560 1660
    crash calm 1700
    beat noisy 10 113 210 310 410 510 610 710 810 910 1010 1110 1210 1340 1440 1540 1640
    crash noisy 1700
    """
  with_tool(() => {
    scenarios.write_file("mixed.trace", mixed)
    expect run_command(command, input: input) == printed("""
      2 machines, 35 heartbeats and 2 crashes, up to tick 2400.

                                   false     time   missed   mean  worst
      allow  setting              alarms  accused  crashes  delay  delay
          0  fixed:150                 0       0%        0  112.5    115  <- best
          0  exponential:0.648:3       0       0%        0  112.5    115
          0  normal:11.893:3           0       0%        0  147.5    215

      Checked on 2 machines, 34 heartbeats and 2 crashes, up to tick 2400.

                                   false     time   missed   mean  worst
      allow  setting              alarms  accused  crashes  delay  delay
          0  fixed:150                 1    0.29%        0  100.0    110  over allowance
          0  exponential:0.648:3       1    0.29%        0  100.0    110  over allowance
          0  normal:11.893:3           1    0.24%        0  166.5    271  over allowance
      """)
  })
}

// Returns the words of each row of a table of `tune`, from the setting on.
fn tuned_rows(report: Str) -> List<List<Text>> {
  report.lines()
    .map(line => line.words().map(word => Text(word)))
    .filter(words => words.size > 1 and words[0].to_int() is not none and words[1].has(':'))
    .map(words => copy words[1..])
}

test "each row of both tables has compare's numbers, with the same least deviation" with scenarios {
  uneven = "interval 70\nend 640\nbeat a 0 70 150 330 400\ncrash a 410\nbeat b 500\ncrash b 505"
  (input, option) = each((uneven, "--min-deviation 40"), (mixed, "--min-deviation auto"))
  with_tool(() => {
    report = run_command("tune - --allow 0,2 --window 3 {option} --check in", input: input)
    rows = tuned_rows(report.stdout)
    expect rows.size == 12
    for at, row in rows {
      source = if at < 6 { "-" } else { "in" }
      compared = run_command("compare {source} {row[0]} {option}", input: input)
      expect compared.stdout.lines()[4].words().list()[..6].join(" ") == row[..6].join(" ")
    }
  })
}

test "tune refuses a bad list or file with 2, and a bad trace with 1" with scenarios {
  with_tool(() => {
    for arguments in ["in --allow 1,,2", "in --allow -1", "in --window 5,", "in --window 1", "x"] {
      run = run_command("tune {arguments}")
      expect run.exit_code == 2 and run.stdout == ""
    }

    expect run_command("tune -", input: "end 5\nend 6")
      == refused(1, "line 2: the end was already given")
  })
}

test "tune refuses options that it would misread" with scenarios {
  (options, named) = each(
    ("--allow 1,000", "--allow"),
    ("--window 2,050", "--window"),
    ("--allow 0 --allow 10", "--allow"),
    ("--check missing --check in", "--check"),
  )
  with_tool(() => {
    run = run_command("tune - {options}", input: pause)
    expect run.exit_code == 2 and run.stdout == "" and run.stderr.contains(named)
  })
}

test "tune says which trace is at fault, and prints no report" with scenarios {
  bad = "interval 100\nend 500\nbeat a 0 100 600\n"
  with_tool(() => {
    expect run_command("tune pause.trace --check -", input: bad)
      == refused(1, "check trace: line 3: this is after the end of the trace")
    expect run_command("tune - --check pause.trace", input: bad)
      == refused(1, "line 3: this is after the end of the trace")
    expect run_command("tune in --check x") == refused(2, "\"x\": no such file or folder")
    expect run_command("tune - --check -", input: pause)
      == refused(2, "only one of the two traces can be standard input")
  })
}

test "a check trace is held to ten of its own intervals" with scenarios {
  input = "interval 10\nend 200\nbeat db 0 10 20 170 180 190 200\ncrash db 25\n"
  with_tool(() => {
    expect run_command("tune pause.trace --check -", input: input)
      == refused(1, "check trace: line 4: {heard_too_late}")
  })
}

test "a heartbeat that's too late is reported before the check trace's mistake" with scenarios {
  input = "interval 10\nend 200\nbeat db 0 10 20 170\ncrash db 25\n"
  with_tool(() => {
    scenarios.write_file("bad.trace", "interval 10\nping\n")
    expect run_command("tune - --check bad.trace", input: input)
      == refused(1, "line 4: {heard_too_late}")
  })
}
