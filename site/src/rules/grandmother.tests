test "Grandmother earns at least two stars in any wind" (plan: Plan, number: WindNumber) {
  expect play_through(plan, number).score() >= 80
}

test "in the usual wind, Grandmother stays at Middle" {
  var evening = Evening(each(Plan.all), 77)
  while evening.phase != :weighed {
    take_turn(edit evening)
    expect evening.lift.lip_height() == 2.1
  }
}
