// Lists each alarm that one detector raised, and each crash that it missed.
import unicode
import ./detector { Detector }
import ./judge
import ./replay { Alarm }
import ./trace { Machine, Trace }

pub fn render(detector: Detector, trace: Trace) -> Text {
  var rows: List<List<Text>> = [["machine", "last heard", "alarm", "cleared", "verdict"]]
  for machine in trace.machines {
    alarms = replay.alarms(detector, machine.beats, trace.end)
    for alarm in alarms {
      cleared = if alarm.cleared is some(tick) { "{tick}" } else { "-" }
      rows.push([
        machine.name,
        "{alarm.last_heard}",
        "{alarm.raised}",
        cleared,
        verdict(alarm, machine),
      ])
    }

    if judge.fate(alarms, machine.crash) is :missed and machine.crash is some(crash) {
      last_heard = machine.beats[machine.beats.size - 1]
      rows.push([machine.name, "{last_heard}", "-", "-", "missed the crash at {crash}"])
    }
  }

  if rows.size == 1 {
    return "{detector.setting} raised no alarms, and no machine crashed.\n"
  }

  unicode.format_table(rows, [:left, :right, :right, :right, :left])
}

fn verdict(alarm: Alarm, machine: Machine) -> Text {
  crash = machine.crash else return "false alarm"
  is_false = judge.is_false(alarm, crash)
  if judge.fate([alarm], crash) is :detected(delay) {
    if is_false {
      return "false alarm, until the crash at {crash} made it true"
    }

    return "detected the crash at {crash}, with a delay of {delay}"
  }

  if is_false { "false alarm" } else { "true, but cleared by a delayed heartbeat" }
}
