import server/scenarios { run_command }
import ./helpers { last_line, mixed, printed, refused, with_tool }

test "watch shows suspicion rising through a silence, and dropping at a heartbeat" with scenarios {
  with_tool(() => {
    expect run_command("watch in db fixed:150 normal:3:2 --from 400 --to 800 --step 50")
      == printed("""
           tick  silence  truth     fixed:150    normal:3:2
            400       50  healthy      50.000         0.000
            450        0  healthy       0.000         0.000
            500       50  crashed      50.000         0.000
            550      100  crashed     100.000         0.301
            600      150  crashed     150.000 !      23.118 !
            650      200  crashed     200.000 !      88.560 !
            700      250  crashed     250.000 !     197.309 !
            750      300  crashed     300.000 !     349.437 !
            800      350  crashed     350.000 !     544.966 !

        A ! marks suspicion that has reached its threshold.
        """)
    expect run_command("watch in dv fixed:1") == refused(2, "the trace has no machine named dv")
    expect run_command("watch in db fixed:1 --to 2001") == refused(2, "the trace ends at 2000")
  })
}

test "watch shows the alarm when it's asked to stop on the alarm's tick" with scenarios {
  with_tool(() => {
    expect last_line("alarms in normal:8").words().get(2) == "632"
    shown = run_command("watch in db normal:8 --to 632").stdout.lines()
    expect shown[shown.size - 3].words().list() == ["632", "182", "crashed", "8.174", "!"]
  })
}

test "watch's first mark is on the tick of the alarm" with scenarios {
  setting = each("fixed:133.5", "exponential:0.7", "normal:0.1", "normal:8", "normal:400")
  with_tool(() => {
    alarm = last_line("alarms in {setting}").words().get(2)?.to_int() else panic("no alarm")
    shown = run_command("watch in db {setting} --from {alarm - 1} --to {alarm}").stdout.lines()
    expect not shown[1].ends_with("!") and shown[2].ends_with("!")
  })
}

test "watch gives huge suspicion an exponent, and ends on a shorter step" with scenarios {
  command = "watch - db normal:400:2 exponential:50:2 --from 200 --to 12500 --step 4000"
  input = """
    interval 100
    end 20000
    beat db 0 100 200
    crash db 250
    """
  with_tool(() => {
    expect run_command(command, input: input) == printed("""
         tick  silence  truth    normal:400:2    exponential:50:2
          200        0  healthy         0.000               0.000
         4200     4000  crashed    132115.672 !            17.371
         8200     8000  crashed    542089.970 !            34.743
        12200    12000  crashed       1.230e6 !            52.115 !
        12500    12300  crashed       1.292e6 !            53.418 !

      A ! marks suspicion that has reached its threshold.
      """)
  })
}

test "watch goes by the least deviation too" with scenarios {
  with_tool(() => {
    // A silence of 220 is 3 deviations of 40 past the mean gap.
    shown = run_command("watch in db normal:3:2 --from 670 --to 670 --min-deviation 40").stdout
    expect shown.lines()[1].words().list() == ["670", "220", "crashed", "2.869"]
  })
}

test "watch goes by auto" with scenarios {
  command = "watch - noisy fixed:250 exponential:1 normal:8:3 normal:8"
    + " --from 1800 --to 2000 --step 50 --min-deviation auto"
  with_tool(() => {
    expect run_command(command, input: mixed) == printed("""
         tick  silence  truth     fixed:250    exponential:1    normal:8:3      normal:8
         1800       40  crashed      40.000            0.169         0.001         0.000
         1850       90  crashed      90.000            0.380         0.170         0.144
         1900      140  crashed     140.000            0.592         1.461         1.349
         1950      190  crashed     190.000            0.804         4.667         4.446
         2000      240  crashed     240.000            1.015 !      10.006 !       9.671 !

      A ! marks suspicion that has reached its threshold.
      """)
  })
}

test "auto changes no reading before the eleventh heartbeat" with scenarios {
  command = "watch - noisy normal:8:3 --from 10 --to 1009 --step 37"
  with_tool(() => {
    usual = run_command(command, input: mixed)
    expect usual.exit_code == 0
    expect run_command("{command} --min-deviation auto", input: mixed) == usual
  })
}

test "watch refuses to start before the machine's first heartbeat" with scenarios {
  with_tool(() => {
    expect run_command("watch pause.trace db fixed:150 --from 49")
      == refused(2, "--from is before the machine's first heartbeat, at 50")
  })
}
