test "times, temperatures and lengths are read whole" {
  (written, setting) = each(
    ("25 minutes", Setting.time),
    ("1 1/2 hours", Setting.time),
    ("25 to 30 min", Setting.time),
    ("5 more minutes", Setting.time),
    ("350°F", Setting.temperature),
    ("180 C", Setting.temperature),
    ("400 degrees F", Setting.temperature),
    ("gas mark 4", Setting.temperature),
    ("9x13-inch", Setting.length),
  )
  expect read_setting("{written}, then") == some((setting, ", then"))
}

expect read_setting("2 C flour") is none
expect read_setting("2 mint leaves") is none
expect read_setting("3 figs") is none
