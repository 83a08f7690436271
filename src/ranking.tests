fn scored(false_alarms: Int, missed: Int, total_delay: Int) -> Score {
  Score { setting: Setting { model: :fixed, threshold: 1.0 }, false_alarms, missed, total_delay }
}

fn crashed() -> Trace { trace.parse("interval 5\nend 9\nbeat a 0\ncrash a 1") }

test "a larger allowance buys a quicker setting" {
  scores = [scored(9, 0, 10), scored(2, 0, 20), scored(0, 0, 30), scored(0, 0, 40)]
  expect [0, 1, 2, 8, 9].map(allowance => best(crashed(), scores, allowance) else -1)
    == [2, 2, 1, 1, 0]
}

test "a setting can't look quick by missing a crash" {
  expect best(crashed(), [scored(0, 1, 0), scored(0, 0, 500)], 0) == 1
}

test "a tie goes to fewer false alarms, and then to the earlier setting" {
  expect best(crashed(), [scored(3, 0, 10), scored(1, 0, 10), scored(1, 0, 10)], 5) == 1
}

test "there may be no best setting" {
  expect best(crashed(), [], 0) is none
  expect best(crashed(), [scored(1, 0, 10), scored(0, 1, 0)], 0) is none
}

test "no setting is best if nothing crashed" {
  expect best(trace.parse("interval 5\nend 9\nbeat a 0"), [scored(0, 0, 0)], 0) is none
}

test "the default timeouts follow the interval" {
  expect "{default_settings(1000)[0]} {default_settings(10)[0]}" == "fixed:1250 fixed:12.5"
}
