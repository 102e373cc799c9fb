// Each stretch is a load in grams, and how many ticks it lasts.
fn record_of(stretches: [(Grams, u8)]) -> Record {
  var record = Record.new()
  for (load, ticks) in stretches {
    for _ in 0..ticks { record.add(load) }
  }

  record
}

test "a load counts after three seconds, and not a tick sooner" {
  expect record_of([(80_000, 59)]).rating == 0
  expect record_of([(80_000, 60)]).rating == 80
}

test "the rating is in whole kilograms, rounded down" {
  expect record_of([(80_999, 60)]).rating == 80
}

test "a spike doesn't count, and a dip spoils the count" {
  expect record_of([(50_000, 30), (200_000, 59), (50_000, 30)]).rating == 50
  expect record_of([(90_000, 59), (20_000, 1), (90_000, 59)]).rating == 20
}

test "backing off keeps the rating" { expect record_of([(90_000, 60), (0, 200)]).rating == 90 }

test "the count runs from the last dip below the load" {
  record = record_of([(90_000, 30), (70_000, 1), (90_500, 12)])
  expect record.ticks_counted(90) == 12 and record.ticks_counted(91) == 0
  expect record.ticks_counted(70) == 43
  expect record_of([(90_000, 200)]).ticks_counted(90) == 60
}
