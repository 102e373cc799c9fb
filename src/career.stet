// A week at the factory: each day's quota, and what a shift's takings do to the till.
import bytes { Bytes }

// `percent` is the share of the chairs' limits that the day's quota asks for.
pub table Day | title: Str  | percent: Int {
  monday      | "Monday"    | 40
  tuesday     | "Tuesday"   | 55
  wednesday   | "Wednesday" | 70
  thursday    | "Thursday"  | 80
  friday      | "Friday"    | 90
}

const quota_step = 50

// `total_limit` is the sum of the best limits of a shift's chairs.
pub fn Day.quota(self, total_limit: Size) -> Size {
  claim result % 50 == 0
  claim 100 * result <= [40, 55, 70, 80, 90][Int(self)] * total_limit < 100 * (result + 50)

  // No quota asks for more than the chairs can fetch.
  claim result <= total_limit

  total_limit * @percent / 100 / quota_step * quota_step
}

// A career as it stands before a day's shift. The end of the shift doesn't change it, so a shift
// that's settled again, as it is whenever its report is drawn, can't be counted twice.
pub type Career {
  pub readonly day: Day = :monday,
  pub readonly till: Size = 0,
  pub readonly best_week: Size? = none,
}
  claim if @day is :monday { @till == 0 }

pub Career is Bytes

pub fn Career.new() -> Career { Career {} }

pub type Standing = working | sacked | week_finished

// How things stand after a shift. If the till couldn't cover a shortfall, it has paid nothing.
pub data Settlement { standing: Standing, till: Size, best_week: Size? }

pub fn Career.settle(self, quota: Size, takings: Int) -> Settlement {
  claim (result.standing is :sacked) == (takings + @till < quota)
  claim if takings >= quota { result.till == @till + (takings - quota) / 2 }
  claim if takings < quota and result.standing is not :sacked {
    result.till == @till - (quota - takings)
  }

  // Only a week that's finished has a score.
  claim (result.standing is :week_finished) == (@day is :friday and takings + @till >= quota)
  claim if result.standing is :week_finished {
    result.best_week == max(@best_week else 0, result.till)
  } else {
    result.best_week == @best_week
  }

  // The till never gains more than was taken, and meeting the quota never costs anything.
  claim 0 <= result.till <= @till + max(takings, 0)
  claim if takings >= quota { result.standing is not :sacked and result.till >= @till }

  surplus = takings - quota
  if @till + surplus < 0 {
    return Settlement { standing: :sacked, till: @till, best_week: @best_week }
  }

  till = @till + if surplus > 0 { surplus / 2 } else { surplus }
  if @day is :friday {
    Settlement { standing: :week_finished, till, best_week: max(@best_week else 0, till) }
  } else {
    Settlement { standing: :working, till, best_week: @best_week }
  }
}

// Returns the career as it stands before the next shift.
pub fn Career.next(self, quota: Size, takings: Int) -> Career {
  spec due = @settle(quota, takings)
  claim result.best_week == due.best_week
  claim if due.standing is :working {
    Int(result.day) == Int(@day) + 1 and result.till == due.till
  } else {
    result.day is :monday and result.till == 0
  }

  settled = @settle(quota, takings)
  match settled.standing {
    :working => Career {
      day: Day.all[Int(@day) + 1],
      till: settled.till,
      best_week: settled.best_week,
    }
    :sacked | :week_finished => Career { best_week: settled.best_week }
  }
}
