import server/scenarios { run_command }
import ./helpers { last_line, mixed, printed, with_tool }

test "alarms gives each alarm's verdict" with scenarios {
  input = """
    interval 5
    end 100
    beat slow 70 85 95
    beat dead 0 30
    crash dead 5
    beat early 0
    crash early 11
    beat late 95
    crash late 96
    """
  with_tool(() => {
    expect run_command("alarms - fixed:10", input: input) == printed("""
      machine  last heard  alarm  cleared  verdict
      slow             70     80       85  false alarm
      dead              0     10       30  true, but cleared by a delayed heartbeat
      dead             30     40        -  detected the crash at 5, with a delay of 35
      early             0     10        -  false alarm, until the crash at 11 made it true
      late             95      -        -  missed the crash at 96
      """)
    expect run_command("alarms - normal:8", input: "interval 5\nend 5\nbeat a 0")
      == printed("normal:8 raised no alarms, and no machine crashed.")
  })
}

test "a larger least deviation makes a normal detector more patient" with scenarios {
  with_tool(() => {
    // A surprise of 3 is 3.09 deviations past the mean gap.
    expect run_command("alarms in normal:3:2") == printed("""
      machine  last heard  alarm  cleared  verdict
      web             300    416      520  false alarm
      db              450    566        -  detected the crash at 480, with a delay of 86
      """)
    expect run_command("alarms in normal:3:2 --min-deviation 40") == printed("""
      machine  last heard  alarm  cleared  verdict
      db              450    674        -  detected the crash at 480, with a delay of 194
      """)
  })
}

test "auto gives each machine its own least deviation" with scenarios {
  with_tool(() => {
    expect run_command("alarms - normal:8:3 --min-deviation auto", input: mixed) == printed("""
      machine  last heard  alarm  cleared  verdict
      calm           1200   1312     1315  false alarm
      calm           1615   1727        -  detected the crash at 1650, with a delay of 77
      noisy          1760   1984        -  detected the crash at 1800, with a delay of 184
      """)
  })
}

test "auto measures just the first ten real gaps, and has the default with fewer" with scenarios {
  input = """
    interval 100
    end 2400
    beat even 0 100 200 300 400 500 600 700 800 900 1000
    crash even 1050
    beat late 1 105 201 301 401 501 601 701 801 901 1001 1041 1141 1241 1341
    crash late 1350
    beat nine 2 127 207 307 407 507 607 707 807 907
    beat nine 127
    crash nine 950
    beat ten 3 128 228 328 428 528 628 728 828 928 1008
    crash ten 1050
    """
  with_tool(() => {
    expect run_command("alarms - normal:8:3 --min-deviation auto", input: input) == printed("""
      machine  last heard  alarm  cleared  verdict
      even           1000   1106        -  detected the crash at 1050, with a delay of 56
      late           1341   1464        -  detected the crash at 1350, with a delay of 114
      nine            907   1036        -  detected the crash at 950, with a delay of 86
      ten            1008   1225        -  detected the crash at 1050, with a delay of 175
      """)
  })
}

test "auto is jumpy after a calm start, and has the default for a lone heartbeat" with scenarios {
  input = """
    interval 1000
    end 12500
    beat calm 0 1000 2000 3000 4000 5000 6000 7000 8000 9000 10000 11000 12010
    beat early 9000
    crash early 12200
    beat late 12000
    crash late 12100
    """
  with_tool(() => {
    expect run_command("alarms - normal:8:5 --min-deviation auto", input: input) == printed("""
      machine  last heard  alarm  cleared  verdict
      calm          11000  12006    12010  false alarm
      early          9000  11404        -  false alarm, until the crash at 12200 made it true
      late          12000      -        -  missed the crash at 12100
      """)
  })
}

test "a threshold that's too small to date an alarm by is refused" with scenarios {
  input = "interval 1000000\nend 9000000\nbeat a 0 1000000 2000000"
  with_tool(() => {
    // A surprise of 1e-307 is 37.45709 deviations short of the mean gap.
    alarm = last_line("alarms - normal:1e-307:2 --min-deviation 10000", input)
    expect alarm.words().get(2) == "2625430"
    expect run_command("alarms - normal:5e-324:2 --min-deviation 10000", input: input).exit_code
      == 2
  })
}
