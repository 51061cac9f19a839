// Maintenance that's run as seldom as the margin allows, through the real main.
import time
import server/scenarios { count_files_containing, move_clock, run_command }
import ./model { Settings, moment_at, with_settings }
import ./scenes { bury_records, ok }

// Runs maintenance as seldom as the margin that `files` shows allows, with one run `phase` of the
// way through that interval before the deadline. Only the last three runs before it are made.
fn expect_receipts_on_time(settings: Settings, phase: u8) {
  with_settings(settings, () => {
    bury_records()
    _ = ok("erase person-00 person-03")
    margin = ok("files").cut_text("margin of ").1?.cut(' ').0.to_int() else panic("no margin")
    expect margin == min(settings.margin_hours, settings.days * 24)

    // No schedule is frequent enough for a margin of nothing.
    if margin == 0 { return }
    interval = margin * 3600
    last_run = settings.days * 86_400 - interval * phase / 256
    var now = 0
    for time in [last_run - 2 * interval, last_run - interval, last_run] {
      if time < 0 { continue }
      move_clock((time - now) * 1s)
      now = time
      _ = ok("maintain")
    }

    expect ok("receipts").lines().count(line => line.ends_with(", on time")) == 2
    expect count_files_containing("secret-0") + count_files_containing("secret-3") == 0
  })
}

test "runs that are a margin apart keep any promise" (settings: Settings, phase: u8)
    with scenarios {
  expect_receipts_on_time(settings, phase)
}

test "a one-day promise is kept with the default margin of two days" with scenarios {
  settings = Settings { days: 1, margin_hours: 48, levels: 4, fanout: 2, file_size: 40 }
  expect_receipts_on_time(settings, each(0, 1, 200, 255))
}

test "a request that drew no warning is done on time, if runs are a margin apart" (
  settings: Settings,
  days_waited: u8,
) with scenarios {
  // No schedule is frequent enough for a margin of nothing.
  margin = min(settings.margin_hours, settings.days * 24)
  if margin == 0 { return }

  with_settings(settings, () => {
    bury_records()
    _ = ok("erase person-00") + ok("maintain --ahead {settings.days / 4}")

    // The last run was just now, and the letter has waited for about as long as it safely can.
    days =
      max(settings.days - (margin + 9).ceil_div(24) + 1 - Int(days_waited) % 3, 0).clamp(0, 20_000)
    hour = -9 - 24 * days
    ran = run_command("db request A --prefixes person- --received {time.date(moment_at(hour))}")
    expect ran.exit_code == 0
    if ran.stderr != "" { return }

    // Only the last run before the deadline is made, a second early to leave it time to work.
    move_clock((hour + settings.days * 24) / margin * margin * 1h - 1s)
    _ = ok("maintain")
    expect ok("requests").ends_with(", on time\n")
  })
}
