fn minute(count: Int) -> Minute {
  Minute.of(Moment.epoch() + count * 1m) else panic("in range")
}

const sprint = Contest {
  id: 1,
  details: Details { title: "Sprint", starts: minute(60), ends: minute(120) },
}

test "a contest is on the air from its first minute through its last" {
  expect sprint.phase(minute(60) - 1s) is :upcoming
  expect sprint.phase(minute(60)) is :on_air
  expect sprint.phase(minute(120) + 59s) is :on_air
  expect sprint.phase(minute(121)) is :logs_due
  expect Contest { ..sprint, closed_at: minute(90) }.phase(minute(100)) is :closed
  expect sprint.details.hours() == "01:00–02:00 UTC"
}
