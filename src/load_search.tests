import ./rehearsal { furnace_after }
import ./target { no_limits }

// A trim's answers are rounded to the milligram, which can take them just past the crucible's room.
test "an attempt that overfills the crucible isn't the best, however cheap it is" {
  furnace = furnace_after("STOCK free 30000 Ni=100; STOCK dear 30000 Ni=100")
  problem = Problem {
    outlook: furnace.outlook(),
    steps: [],
    in_lock: furnace.stock.masses_in_lock(),
    materials: furnace.stock.materials,
    unit_costs: [0, 1],
    room: furnace.room(),
    scale: 25_000,
    least_left: 0,
    most_left: 30_000,
  }

  var search = Search(problem)
  _ = search.attempt([25_000.001, 0])
  expect not search.has_met(no_limits)
  _ = search.attempt([0, 25_000])
  expect search.best(no_limits).weights == [0, 25_000]
}
