test "the roster breaks no rule, and is as fair as a roster can be" {
  roster = draw_up(seed: 1).candidate
  expect short_rests(roster) == 0.0 and long_runs(roster) == 0.0
  for at, day in roster {
    expect Set.of(day.nurses()).size == 3 and not day.nurses().any(nurse => is_on_leave(nurse, at))
  }

  for nurse in Nurse.all {
    expect roster.count(day => day.nurses().has(nurse)) == 7
    expect 2 <= roster.count(day => day.night == nurse) <= 3
  }
}
