// The whole furnace, and the rules that span its parts.
import ./amounts { Composition }
import ./chamber { Chamber }
import ./stock { Name, Portion, Stock }

// Other callers are held up while a stretch of time is simulated, so it has a limit.
pub type Seconds = Int where 1 <= it <= 3_600

pub type Furnace {
  pub readonly time: Int = 0,  // Seconds since the heat began.
  pub chamber: Chamber = Chamber(),
  pub readonly stock: Stock = Stock(),
}

pub fn Furnace.new() -> Furnace { Furnace {} }

pub fn Furnace.add_stock(edit self, name: Name, composition: Composition, weight: Portion) {
  @stock.add(name, composition, weight)
}

// ## Time

pub fn Furnace.wait(edit self, seconds: Seconds) {
  for _ in 0..seconds { @pass_second() }
}

fn Furnace.pass_second(edit self) {
  @time += 1
  @chamber.pass_second()
}
