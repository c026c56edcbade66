test "an early checkpoint waits for a save, and for more history than the rows and the option allow" {
  var schedule = Schedule(1000)
  at_limit = StartCost { rows: 10_001, history: 15_001 + 2000 }
  over_limit = StartCost { ..at_limit, history: at_limit.history + 1 }
  expect not schedule.calls_for_early_checkpoint(over_limit)

  schedule.note_save()
  expect not schedule.calls_for_early_checkpoint(at_limit)
  expect schedule.calls_for_early_checkpoint(over_limit)

  schedule.note_checkpoint(over_limit)
  expect not schedule.calls_for_early_checkpoint(over_limit)
}
