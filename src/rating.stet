// Keeps the loads that a chair has held, and works out its rating from them.
import ./ram { Grams, ticks_per_second, whole_kg }

pub const count_seconds = 3
pub const count_ticks = count_seconds * ticks_per_second

// Whether the load was at least `kg` all through the count that starts at tick `start`.
pub spec fn was_held(loads: [Grams], start: Int, kg: Int) -> Bool {
  0 <= start
    and start + 60 <= loads.size
    and every at in start..start + 60 { loads[at] >= kg * 1000 }
}

// `loads` has the load in each tick so far.
pub type Record { pub readonly loads: List<Grams> = [], pub readonly rating: Size = 0 }
  // The rating was held for a full count, and one kilogram more never was.
  claim @rating == 0 or any start in 0..@loads.size { was_held(@loads, start, @rating) }
  claim every start in 0..@loads.size { not was_held(@loads, start, @rating + 1) }

pub fn Record.new() -> Record { Record {} }

pub fn Record.add(edit self, load: Grams) {
  claim @loads == old @loads + [load]
  claim @rating >= old @rating

  @loads.push(load)

  if @loads.size < count_ticks { return }
  lowest = @loads[@loads.size - count_ticks..].min() else panic("a count isn't empty")
  prove was_held(@loads, @loads.size - 60, lowest / 1000)
  @rating = max(@rating, whole_kg(lowest))
}

// Returns how many ticks of the count have passed with at least this load on the chair.
pub fn Record.ticks_counted(self, kg: Int) -> Size {
  recent = @loads.last_items(count_ticks)
  last_dip = recent.find_last_where(load => whole_kg(load) < kg) else return recent.size
  recent.size - last_dip - 1
}
