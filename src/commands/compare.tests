import server/scenarios { run_command }
import ./helpers { last_line, printed, with_tool }

test "compare shows the trade, and names the best setting" with scenarios {
  with_tool(() => {
    expect run_command("compare in fixed:90 fixed:150 fixed:250 exponential:1 fixed:1600")
      == printed("""
        2 machines, 25 heartbeats and 1 crash, up to tick 2000.

                        false     time   missed   mean  worst
        setting        alarms  accused  crashes  delay  delay       jumpy|slow
        fixed:90           22   13.99%        0   60.0     60  !!!!!!!!!!|###         over allowance
        fixed:150           1    2.88%        0  120.0    120         !!!|######      over allowance
        fixed:250           0       0%        0  220.0    220            |##########
        exponential:1       0       0%        0  201.0    201            |##########  <- best
        fixed:1600          0       0%        1      -      -            |            missed a crash

        Allowance: 0 false alarms.
        Best tested: exponential:1, with 0 false alarms and a mean delay of 201.0 ticks.
        """)
  })
}

test "compare goes by the allowance, and has settings of its own" with scenarios {
  with_tool(() => {
    expect last_line("compare in fixed:90 fixed:150 fixed:250 --allow 1")
      == "Best tested: fixed:150, with 1 false alarm and a mean delay of 120.0 ticks."

    // web's pause reaches a surprise of 13.6. For db, 16 is 8.22 deviations of 14.4 past 100.
    expect last_line("compare in")
      == "Best tested: normal:16, with 0 false alarms and a mean delay of 189.0 ticks."
    expect last_line("compare in normal:3:2 --min-deviation 40")
      == "Best tested: normal:3:2, with 0 false alarms and a mean delay of 194.0 ticks."
    expect run_command("compare in --allow -1").exit_code == 2
  })
}

test "compare goes by auto" with scenarios {
  command = "compare - fixed:250 exponential:1 normal:1:3 normal:8:3 --min-deviation auto"
  input = """
    interval 100
    end 2400
    beat noisy 10 110 190 315 405 515 615 710 815 915 1010 1110 1210 1310 1460 1560 1660 1760
    crash noisy 1800
    """
  with_tool(() => {
    expect run_command(command, input: input) == printed("""
      1 machine, 18 heartbeats and 1 crash, up to tick 2400.

                      false     time   missed   mean  worst
      setting        alarms  accused  crashes  delay  delay       jumpy|slow
      fixed:250           0       0%        0  210.0    210            |##########
      exponential:1       0       0%        0  197.0    197            |##########
      normal:1:3          1    1.17%        0   89.0     89  !!!!!!!!!!|#####       over allowance
      normal:8:3          0       0%        0  184.0    184            |#########   <- best

      Allowance: 0 false alarms.
      Best tested: normal:8:3, with 0 false alarms and a mean delay of 184.0 ticks.
      """)
  })
}

test "a huge mean delay is right to its last digit" with scenarios {
  // Two of the three delays are one tick longer than the timeout.
  input = """
    interval 1
    end 4000000000000000
    beat a 0
    beat b 1
    beat c 1
    crash a 0
    crash b 0
    crash c 0
    """
  with_tool(() => {
    expect last_line("compare - fixed:3e15", input).words().list().last_items(2).join(" ")
      == "3000000000000000.7 ticks."
  })
}

test "compare says why no setting is best" with scenarios {
  with_tool(() => {
    expect last_line("compare in fixed:90").contains("each one is over the allowance")
    expect last_line("compare in fixed:90 fixed:1600").contains("missed a crash")
    expect last_line("compare -", "interval 5\nend 0\nbeat a 0").contains("no machine crashed")
  })
}
