import server/scenarios { run_command }
import ./helpers { last_line, printed, with_tool }

test "compare shows the trade, and names the best setting" with scenarios {
  with_tool(() => {
    expect run_command("compare in fixed:90 fixed:150 fixed:250 exponential:1 fixed:1600")
      == printed("""
        2 machines, 25 heartbeats and 1 crash, up to tick 2000.

                        false     time   missed   mean  worst
        setting        alarms  accused  crashes  delay  delay       jumpy|slow
        fixed:90           22   13.99%        0   60.0     60  !!!!!!!!!!|###         over allowance
        fixed:150           1    2.88%        0  120.0    120         !!!|######      over allowance
        fixed:250           0       0%        0  220.0    220            |##########
        exponential:1       0       0%        0  201.0    201            |##########  <- best
        fixed:1600          0       0%        1      -      -            |            missed a crash

        Allowance: 0 false alarms.
        Best tested: exponential:1, with 0 false alarms and a mean delay of 201.0 ticks.
        """)
  })
}

test "compare goes by the allowance, and has settings of its own" with scenarios {
  with_tool(() => {
    expect last_line("compare in fixed:90 fixed:150 fixed:250 --allow 1")
      == "Best tested: fixed:150, with 1 false alarm and a mean delay of 120.0 ticks."

    // web's pause reaches a surprise of 13.6. For db, 16 is 8.22 deviations of 14.4 past 100.
    expect last_line("compare in")
      == "Best tested: normal:16, with 0 false alarms and a mean delay of 189.0 ticks."
    expect last_line("compare in normal:3:2 --min-deviation 40")
      == "Best tested: normal:3:2, with 0 false alarms and a mean delay of 194.0 ticks."
    expect run_command("compare in --allow -1").exit_code == 2
  })
}

test "compare tests 21 settings if none is named" with scenarios {
  with_tool(() => {
    expect run_command("compare pause.trace --allow 1") == printed("""
      2 machines, 15 heartbeats and 1 crash, up to tick 1000.

                         false     time   missed   mean  worst
      setting           alarms  accused  crashes  delay  delay       jumpy|slow
      fixed:125              1    6.64%        0   95.0     95  !!!!!!!!!!|###
      fixed:150              1    4.89%        0  120.0    120  !!!!!!!!!!|###
      fixed:200              1    1.40%        0  170.0    170  !!!!!!!!!!|####
      fixed:250              0       0%        0  220.0    220            |#####
      fixed:300              0       0%        0  270.0    270            |#######
      fixed:400              0       0%        0  370.0    370            |#########
      fixed:600              0       0%        1      -      -            |            missed a crash
      exponential:0.5        1    7.27%        0   86.0     86  !!!!!!!!!!|##          <- best
      exponential:0.75       1    3.28%        0  143.0    143  !!!!!!!!!!|####
      exponential:1          0       0%        0  201.0    201            |#####
      exponential:1.5        0       0%        0  316.0    316            |########
      exponential:2          0       0%        0  431.0    431            |##########
      exponential:3          0       0%        1      -      -            |            missed a crash
      normal:1               1    6.92%        0   89.0     89  !!!!!!!!!!|##
      normal:2               1    5.80%        0  104.0    104  !!!!!!!!!!|###
      normal:4               1    4.26%        0  124.0    124  !!!!!!!!!!|###
      normal:8               1    2.17%        0  152.0    152  !!!!!!!!!!|####
      normal:16              0       0%        0  189.0    189            |#####
      normal:50              0       0%        0  286.0    286            |#######
      normal:150             0       0%        0  448.0    448            |##########
      normal:400             0       0%        1      -      -            |            missed a crash

      Allowance: 1 false alarm.
      Best tested: exponential:0.5, with 1 false alarm and a mean delay of 86.0 ticks.
      """)
  })
}

test "compare gives a tie to fewer false alarms, and then to the earlier setting" with scenarios {
  command = "compare - fixed:120 fixed:250 fixed:249.5 --allow 2"
  input = """
    interval 100
    end 900
    beat a 0 100 250 350
    crash a 600
    """
  with_tool(() => {
    expect run_command(command, input: input) == printed("""
      1 machine, 4 heartbeats and 1 crash, up to tick 900.

                    false     time   missed   mean  worst
      setting      alarms  accused  crashes  delay  delay       jumpy|slow
      fixed:120         2   26.67%        0    0.0      0  !!!!!!!!!!|
      fixed:250         0       0%        0    0.0      0            |      <- best
      fixed:249.5       0       0%        0    0.0      0            |

      Allowance: 2 false alarms.
      Best tested: fixed:250, with 0 false alarms and a mean delay of 0.0 ticks.
      """)
  })
}

test "compare goes by auto" with scenarios {
  command = "compare - fixed:250 exponential:1 normal:1:3 normal:8:3 --min-deviation auto"
  input = """
    interval 100
    end 2400
    beat noisy 10 110 190 315 405 515 615 710 815 915 1010 1110 1210 1310 1460 1560 1660 1760
    crash noisy 1800
    """
  with_tool(() => {
    expect run_command(command, input: input) == printed("""
      1 machine, 18 heartbeats and 1 crash, up to tick 2400.

                      false     time   missed   mean  worst
      setting        alarms  accused  crashes  delay  delay       jumpy|slow
      fixed:250           0       0%        0  210.0    210            |##########
      exponential:1       0       0%        0  197.0    197            |##########
      normal:1:3          1    1.17%        0   89.0     89  !!!!!!!!!!|#####       over allowance
      normal:8:3          0       0%        0  184.0    184            |#########   <- best

      Allowance: 0 false alarms.
      Best tested: normal:8:3, with 0 false alarms and a mean delay of 184.0 ticks.
      """)
  })
}

test "a huge mean delay is right to its last digit" with scenarios {
  // Two of the three delays are one tick longer than the timeout.
  input = """
    interval 1
    end 4000000000000000
    beat a 0
    beat b 1
    beat c 1
    crash a 0
    crash b 0
    crash c 0
    """
  with_tool(() => {
    expect last_line("compare - fixed:3e15", input).words().list().last_items(2).join(" ")
      == "3000000000000000.7 ticks."
  })
}

test "compare says why no setting is best" with scenarios {
  with_tool(() => {
    expect last_line("compare in fixed:90").contains("each one is over the allowance")
    expect last_line("compare in fixed:90 fixed:1600").contains("missed a crash")
    expect last_line("compare -", "interval 5\nend 0\nbeat a 0").contains("no machine crashed")
  })
}

test "compare marks no row best if nothing crashed" with scenarios {
  input = """
    interval 100
    end 560
    beat a 0 100 230 330 500
    """
  with_tool(() => {
    expect run_command("compare - fixed:120 fixed:170", input: input) == printed("""
      1 machine, 5 heartbeats and 0 crashes, up to tick 560.

                  false     time   missed   mean  worst
      setting    alarms  accused  crashes  delay  delay       jumpy|slow
      fixed:120       2   10.70%        0      -      -  !!!!!!!!!!|      over allowance
      fixed:170       0       0%        0      -      -            |

      Allowance: 0 false alarms.
      No setting is best: no machine crashed, so there are no delays to compare.
      """)
  })
}

test "a row that's over the allowance says so, even if it missed a crash too" with scenarios {
  input = """
    interval 100
    end 700
    beat a 0 100 500 600 700
    beat b 0 100 200 300 400 500
    crash b 550
    """
  with_tool(() => {
    expect run_command("compare - fixed:150 fixed:300 fixed:400", input: input) == printed("""
      2 machines, 11 heartbeats and 1 crash, up to tick 700.

                  false     time   missed   mean  worst
      setting    alarms  accused  crashes  delay  delay       jumpy|slow
      fixed:150       1   19.98%        0  100.0    100  !!!!!!!!!!|##########  over allowance
      fixed:300       1    7.99%        1      -      -  !!!!!!!!!!|            over allowance
      fixed:400       0       0%        1      -      -            |            missed a crash

      Allowance: 0 false alarms.
      No setting is best: each one within the allowance missed a crash. Try a longer trace.
      """)
  })
}
