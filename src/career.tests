test Day.quota {
  :monday, 1436    => 550
  :tuesday, 1364   => 750
  :wednesday, 1380 => 950
  :thursday, 1558  => 1200
  :friday, 1414    => 1250
  :monday, 997     => 350
  :monday, 1000    => 400
  :friday, 0       => 0
}

test "half of the takings over the quota goes into the till, rounded down" {
  (takings, till) = each((550, 0), (551, 0), (552, 1), (705, 77))
  expect Career().settle(550, takings) == Settlement { standing: :working, till, best_week: none }
}

test "a shortfall is paid in full, or else it's the sack" {
  tuesday = Career().next(550, 705)
  expect tuesday == Career { day: :tuesday, till: 77 }
  expect tuesday.next(750, 673) == Career { day: :wednesday, till: 0 }
  expect tuesday.settle(750, 672) == Settlement { standing: :sacked, till: 77, best_week: none }
  expect tuesday.next(750, 672) == Career()
  expect Career().settle(550, 549).standing is :sacked
}

test "Friday's till is the week's score, unless it ends in the sack" {
  (earlier, takings, best_week) = each(
    (none, 1020, some(110)),
    (none, 900, some(0)),
    (none, 899, none),
    (some(109), 1020, some(110)),
    (some(111), 1020, some(111)),
    (some(5), 899, some(5)),
  )

  friday = Career { day: :friday, till: 100, best_week: earlier.map(score => Size(score)) }
  expect friday.settle(1000, takings).standing
    == if takings == 899 { :sacked } else { :week_finished }
  expect friday.next(1000, takings) == Career { best_week: best_week.map(score => Size(score)) }
}
