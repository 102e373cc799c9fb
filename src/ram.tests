fn Ram.run(edit self, drive: Drive, ticks: Int) {
  @drive = drive
  for _ in 0..ticks { @tick() }
}

test "from full speed, the load goes on rising for a second whatever the ram is told" {
  var ram = Ram.new()
  ram.run(:press, 60)
  start = ram.load
  ram.run(each(Drive.hold, Drive.back_off, Drive.lift), 19)
  expect ram.speed > 0 and ram.load - start == 15_200
  ram.tick()
  expect ram.speed == 0
}

test "the ram comes to rest where it said it would, and stays there" {
  var ram = Ram.new()
  ram.run(:press, each(1, 7, 60, 190, 400))
  expected = ram.resting_load()
  ram.run(:hold, 100)
  expect ram.load == expected and ram.speed == 0
}

test "the ram stops at each end of its travel, and can leave again" {
  var ram = Ram.new()
  ram.run(:press, 400)
  expect ram.load == 300_000
  ram.run(:lift, 40)
  expect ram.load == 0
  ram.run(:press, 1)
  expect ram.load == 80
}

test "the ram leans a notch at a time, up to three each way" {
  var ram = Ram.new()
  for _ in 0..5 { ram.lean_forward() }
  ram.run(:hold, 4)
  expect ram.lean == 1
  ram.run(:hold, 1)
  expect ram.lean == 2
  ram.run(:hold, 40)
  expect ram.lean == 3

  for _ in 0..9 { ram.lean_back() }
  ram.run(:hold, 40)
  expect ram.lean == -3
}
