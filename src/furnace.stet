// The whole furnace, and the rules that span its parts.
import ./amounts { Composition, composition_of, Grams, in_grams, weighed }
import ./chamber { Chamber, Door }
import ./charge { Brief, Order }
import ./estimator { Estimator }
import ./elements { element_count, ElementIndex }
import ./forecast { Outlook, SecondsToPour }
import ./heat { Power }
import ./lab { Lab, Sample, sample_weight }
import ./ledger { Ledger }
import ./losses { Conditions, Quirks }
import ./melting
import ./prices { Price, Prices }
import ./refusal { Refusal }
import ./stock { Name, Portion, Stock }
import ./target { Target }
import ./trim { Situation }

const capacity: Grams = 25_000
const pouring_superheat = 50.0  // How far above its liquidus a melt has to be, to fill the mold.

// Other callers are held up while a stretch of time is simulated, so it has a limit.
pub type Seconds = Int where 1 <= it <= 3_600

pub type Furnace {
  pub readonly time: Int = 0,  // Seconds since the heat began.
  pub power: Power = 0,
  pub readonly temperature: F64 = heat.room_temperature,
  pub target: Target? = none,
  pub chamber: Chamber = Chamber(),
  pub readonly stock: Stock = Stock(),
  pub readonly prices: Prices = Map(),
  pub readonly ledger: Ledger = Ledger(),
  pub readonly lab: Lab = Lab(),
  pub readonly estimator: Estimator = Estimator(),
  quirks: Quirks,
}
  // The crucible is never overfilled, and has room for whatever is waiting in the lock.
  claim @ledger.nanograms_in_crucible() + @stock.nanograms_in_lock() <= 25_000 * 1_000_000_000

  // Metal comes in only by a drop, and reaches the ingot only by a pour.
  claim every method except [drop_load] { @ledger.has_charge_of(old @ledger) }
  claim every method except [pour] { @ledger.has_same(:ingot, old @ledger) }

  // Each sample is exactly 50 g, and nothing else counts as one.
  claim @ledger.nanograms_at(:samples) == @lab.samples.size * 50 * 1_000_000_000

  // A pour leaves nothing behind, and ends the heat.
  claim @ledger.nanograms_at(:ingot) == 0 or @ledger.nanograms_in_crucible() == 0

  // What leaves the stock is what's charged, element by element.
  claim every method except [add_stock] {
    every i in 0..element_count {
      nanograms_of(i, @stock, @ledger) == nanograms_of(i, old @stock, old @ledger)
    }
  }

  claim every method except [add_stock, load, unload, drop_load] { @stock == old @stock }

  // A sample's record never changes.
  claim every method except [take_sample] { @lab == old @lab }

  // The estimator has been given the samples that are five minutes old, and no others.
  claim @estimator.basis <= @lab.samples.size
  claim every at, sample in @lab.samples {
    (at < @estimator.basis) == (@time - sample.taken_at >= 5 * 60)
  }

  // Samples are in the order that they were taken.
  claim every at, sample in @lab.samples {
    sample.taken_at <= @time
      and every earlier in 0..at { @lab.samples[earlier].taken_at <= sample.taken_at }
  }

// All that there is of an element: on the shelf, in the lock and in its account.
pub spec fn nanograms_of(element: ElementIndex, stock: Stock, ledger: Ledger) -> Int {
  stock.element_unused(element) + ledger.accounts[element].charged.units
}

pub const default_seed: u32 = 1

pub fn Furnace.new(seed: u32 = default_seed) -> Furnace {
  Furnace { quirks: losses.quirks_for(seed) }
}

pub fn Furnace.add_stock(edit self, name: Name, composition: Composition, weight: Portion) {
  claim if succeeds {
    @stock.is_after_stocking(old @stock, name, composition, weight)
  }

  @stock.add_material(name, composition, weight)
}

pub fn Furnace.set_price(edit self, name: Name, price: Price?) {
  claim succeeds == @stock.materials.any(material => material.name == name)
  claim if succeeds { @prices.get(name) == price }
  claim every other: Name {
    other == name or @prices.get(other) == (old @prices).get(other)
  }

  claim identical(self, Furnace { ..old self, prices: @prices })

  if not @stock.materials.any(material => material.name == name) { fail Refusal.unknown_material }
  match price {
    some(amount) => @prices[name] = amount
    none => _ = @prices.swap_remove(name)
  }
}

// ## Additions

// How much more can be loaded.
pub fn Furnace.room(self) -> Grams { capacity - @ledger.weight() - @stock.weight_in_lock() }

fn Furnace.check_open(self, door: Door) {
  if @chamber.open_door != door { fail Refusal.door_closed }
}

pub fn Furnace.load(edit self, name: Name, weight: Portion) {
  spec total =
    old @ledger.nanograms_in_crucible() + old @stock.nanograms_in_lock() + weight.units * 1_000_000

  // An addition is refused as too large exactly when it wouldn't fit.
  claim if old @chamber.open_door == :outer {
    (fails :overfill) == (total > 25_000 * 1_000_000_000)
  }

  spec is_on_shelf = (old @stock.materials).any(it => it.name == name and weight <= it.on_shelf)

  claim succeeds
    == (old @chamber.open_door == :outer and total <= 25_000 * 1_000_000_000 and is_on_shelf)
  claim if succeeds { @stock.is_after_loading(old @stock, name, weight) }

  @check_open(:outer)
  if in_grams(weight) > @room() { fail Refusal.overfill }
  @stock.load(name, weight)
}

pub fn Furnace.unload(edit self) {
  claim succeeds == (old @chamber.open_door == :outer)
  claim if succeeds { @stock.is_after_unloading(old @stock) }

  @check_open(:outer)
  @stock.unload()
}

pub fn Furnace.drop_load(edit self) {
  // Each element's account is charged with just what was in the lock.
  claim if succeeds {
    every i in 0..element_count {
      @ledger.accounts[i].charged.units
        == old @ledger.accounts[i].charged.units + old @stock.element_in_lock(i)
    }
  }

  claim if succeeds { @stock.is_after_dropping(old @stock) }
  claim succeeds
    == (old @chamber.open_door == :inner
      and old @stock.nanograms_in_lock() > 0
      and old @ledger.nanograms_at(:ingot) == 0)

  @check_open(:inner)
  if @stock.weight_in_lock() == 0 { fail Refusal.lock_empty }
  if @ledger.at(:ingot).sum() > 0 { fail Refusal.already_poured }
  @temperature = heat.after_chill(@temperature, @ledger.weight(), @stock.weight_in_lock())
  masses = @stock.use_load()
  @ledger.charge(masses)
  @estimator.note_addition(masses)
}

// ## Samples and trims

pub fn Furnace.take_sample(edit self) -> Sample {
  claim if succeeds {
    @lab.samples == old @lab.samples + [result] and result.taken_at == @time
  }

  claim if succeeds { @ledger.differs_only_in(:melt, :samples, old @ledger) }

  // It records what it left, to the nearest milligram, and what had been dropped before it.
  claim if succeeds {
    (result.weight_left.units * 1_000_000 - @ledger.nanograms_in_crucible()).abs() <= 500_000
      and result.charged_before.units == @ledger.nanograms_charged()
  }

  // Whenever its result is read, it tells of the melt as it was.
  claim if succeeds {
    every now: Int {
      if result.result_at(now) returns some(found) {
        found == composition_of(old @ledger.in_crucible())
      }
    }
  }

  analysis = composition_of(@ledger.in_crucible()) else fail Refusal.crucible_empty
  if @ledger.at(:solid).sum() > 0 { fail Refusal.not_molten }
  if @ledger.weight() <= sample_weight { fail Refusal.too_little_melt }
  weight_left = weighed(@ledger.weight() - sample_weight)
  sample = @lab.send(analysis, @time, weight_left, @ledger.weight_charged())
  @ledger.take_sample(sample_weight)
  @estimator.note_sample(weight_left)
  sample
}

// The composition that the furnace believes it has now, or none if it has no belief to give.
pub fn Furnace.estimate(self) -> Composition? {
  if @ledger.weight() == 0 { none } else { composition_of(@estimator.masses()) }
}

// The sample that the estimate rests on, which is the latest whose result is back.
pub fn Furnace.basis(self) -> Sample? {
  if @estimator.basis == 0 { none } else { @lab.samples[@estimator.basis - 1] }
}

// A melt that boils off more slowly than the handbook says can outlast the estimate of it.
pub fn Furnace.why_no_estimate(self) -> Refusal {
  if @ledger.weight() == 0 { :crucible_empty } else { :no_estimate }
}

pub fn Furnace.outlook(self) -> Outlook {
  Outlook {
    believed: @estimator.believed,
    weight: @ledger.weight(),
    temperature: @temperature,
    power: @power,
    chamber: @chamber,
  }
}

// What the furnace knows, for working out a trim.
pub fn Furnace.situation(self, seconds_to_pour: SecondsToPour) -> Situation {
  claim succeeds == (@estimate() is not none and @target is not none)
  claim if succeeds {
    identical(result.outlook, @outlook())
      and result.seconds_to_pour == seconds_to_pour
      and result.materials == @stock.materials
      and result.target == @target
      and result.room.units + @ledger.nanograms_in_crucible() + @stock.nanograms_in_lock()
        == 25_000 * 1_000_000_000
      and every i in 0..element_count { result.in_lock[i].units == @stock.element_in_lock(i) }
  }

  if @estimate() is none { fail @why_no_estimate() }
  Situation {
    outlook: @outlook(),
    seconds_to_pour,
    in_lock: @stock.masses_in_lock(),
    materials: @stock.materials,
    room: @room(),
    target: @target else fail Refusal.no_target,
  }
}

// What the furnace knows, for working out a first charge.
pub fn Furnace.brief(self, order: Order) -> Brief {
  claim (fails :already_charged) == (@ledger.nanograms_charged() > 0)
  claim succeeds == (@ledger.nanograms_charged() == 0 and @target is not none)
  claim if succeeds {
    result.order == order
      and identical(result.outlook, @outlook())
      and result.materials == @stock.materials.filter(material => @prices.has(material.name))
      and result.prices == @prices
      and result.target == @target
      and result.room.units + @ledger.nanograms_in_crucible() + @stock.nanograms_in_lock()
        == 25_000 * 1_000_000_000
      and every i in 0..element_count { result.in_lock[i].units == @stock.element_in_lock(i) }
  }

  if @ledger.weight_charged() > 0 { fail Refusal.already_charged }
  Brief {
    order,
    outlook: @outlook(),
    in_lock: @stock.masses_in_lock(),
    materials: @stock.materials.filter(material => @prices.has(material.name)),
    prices: @prices,
    room: @room(),
    target: @target else fail Refusal.no_target,
  }
}

// ## Pouring

// Why the metal can't be poured at all.
pub fn Furnace.obstacle(self) -> Refusal? {
  claim if result is none { @ledger.nanograms_in_crucible() > 0 }
  claim if result is none {
    every account in @ledger.accounts { account.at(:solid) == 0 }
  }

  liquidus = melting.liquidus(@ledger.in_crucible()) else return :crucible_empty
  if @ledger.at(:solid).sum() > 0 { return :not_molten }
  if @temperature < liquidus + pouring_superheat { :too_cold } else { none }
}

// Why the furnace can't vouch for the composition. The override sets these aside.
pub fn Furnace.doubts(self) -> List<Refusal> {
  var doubts = List<Refusal>()
  if @target is none { doubts.push(:no_target) }
  match @basis() {
    none => doubts.push(:no_result)
    some(sample) => if sample.is_stale(@time, @ledger.weight_charged()) {
      doubts.push(:stale_result)
    }
  }

  if @target is some(target) {
    match @estimate() {
      none => doubts.push(:no_estimate)
      some(estimate) => if not target.allows(estimate) { doubts.push(:outside_limits) }
    }
  }

  doubts
}

// Whether the estimate rests on a sample that's at most 15 minutes old, and what's been dropped
// since then is at most a tenth of what it left.
pub spec fn Furnace.has_fresh_result(self) -> Bool {
  @lab.samples.get(@estimator.basis - 1) is some(sample)
    and @time - sample.taken_at <= 15 * 60
    and 10 * (@ledger.nanograms_charged() - sample.charged_before.units)
      <= sample.weight_left.units * 1_000_000
}

// Whether there's a target, and an estimate within it that rests on a fresh lab result.
pub spec fn Furnace.is_vouched_for(self) -> Bool {
  @has_fresh_result()
    and @target is some(target)
    and @estimate() is some(estimate)
    and every i in 0..element_count { target.limits[i].low <= estimate[i] <= target.limits[i].high }
}

pub fn Furnace.pour(edit self, is_overridden: Bool) {
  claim succeeds == (old @obstacle() is none and (old @is_vouched_for() or is_overridden))

  // All that was in the crucible is in the ingot, and nothing else is.
  claim if succeeds {
    every i in 0..element_count {
      @ledger.accounts[i].at(:ingot) == old @ledger.accounts[i].in_crucible()
        and @ledger.accounts[i].in_crucible() == 0
    }
  }

  if @obstacle() is some(obstacle) { fail obstacle }
  if not is_overridden and @doubts().first() is some(doubt) { fail doubt }
  prove every account in @ledger.accounts { account.at(:ingot) == 0 }
  @ledger.pour()
  @power = 0
}

// ## Time

pub fn Furnace.wait(edit self, seconds: Seconds) {
  claim (old self).later(seconds) is some(expected) and identical(self, expected)

  for passed in 0..seconds {
    invariant (old self).later(passed) is some(expected) and identical(self, expected)

    @pass_second()
  }
}

// For claims: the furnace after so many seconds, or none if simulating them would panic.
pub spec fn Furnace.later(self, seconds: Int) -> Furnace? {
  if seconds <= 0 { self } else { (try @later(seconds - 1)).a_second_later() }
}

pub fn Furnace.a_second_later(self) -> Furnace? {
  var furnace = copy self
  furnace.pass_second()
  furnace
}

fn Furnace.pass_second(edit self) {
  @chamber.pass_second()

  conditions = Conditions(@temperature, @chamber)
  solid_before = @ledger.at(:solid).sum()
  melting.pass_second(edit @ledger, conditions.temperature)
  losses.pass_second(edit @ledger, conditions, @quirks)
  melted = solid_before - @ledger.at(:solid).sum()
  @temperature = heat.after_second(@temperature, @power, @ledger.weight(), melted)

  @time += 1
  @estimator.note_second(conditions, @lab.results_after(@estimator.basis, @time))
}
