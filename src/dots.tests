fn Dots.text(self) -> Text {
  var screen = tui.Frame.new((@columns, @rows))
  @paint(edit screen)
  screen.text().trim_end()
}

test "dots count from the bottom left" {
  var dots = Dots(2, 1)
  dots.dot(Point(0.0, 0.0), Style {})
  dots.dot(Point(3.9, 3.9), Style {})
  expect dots.text() == "⡀⠈"
}

test "a line is as thick as its radius says, and is cut off at the edges" {
  var thin = Dots(2, 1), thick = Dots(2, 1)
  thin.line(Point(-50.0, 0.5), Point(50.0, 0.5), 0.5, Style {})
  thick.line(Point(-50.0, 2.0), Point(50.0, 2.0), 1.0, Style {})
  expect thin.text() == "⣀⣀" and thick.text() == "⠶⠶"
}

test "a position outside the picture has no cell" {
  dots = Dots(3, 2)
  expect dots.cell_at(Point(5.0, 1.0)) == (2, 1)
  expect dots.cell_at(each(Point(-0.1, 0.0), Point(6.0, 0.0), Point(0.0, 8.0))) is none
}

test "the nearest cell to a position outside the picture is at its edge" {
  dots = Dots(3, 2)
  expect dots.nearest_cell(Point(3.0, 5.0)) == (1, 0)
  expect dots.nearest_cell(Point(-9.0, 5.0)) == (0, 0)
  expect dots.nearest_cell(Point(6.0, -0.1)) == (2, 1)
  expect dots.nearest_cell(Point(2.0, 8.0)) == (1, 0)
}
