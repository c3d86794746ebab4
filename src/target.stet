// The composition limits that a melt has to meet.
import ./amounts { as_float, Composition, Percent }
import ./elements { Element, element_count, per_element }

// Both ends are allowed.
pub data Limits { low: Percent = 0, high: Percent = 100 } where low <= high

pub data Target { limits: [Limits; element_count] }

pub fn Target.allows(self, composition: Composition) -> Bool {
  every i in 0..element_count { @limits[i].low <= composition[i] <= @limits[i].high }
}

pub fn Target.too_low(self, composition: Composition) -> List<Element> {
  Element.all.filter(element => composition[Int(element)] < @limits[Int(element)].low)
}

pub fn Target.too_high(self, composition: Composition) -> List<Element> {
  Element.all.filter(element => composition[Int(element)] > @limits[Int(element)].high)
}

// How far a composition is outside the limits, in percent, added up over the elements.
pub fn Target.distance_outside(self, composition: Composition) -> F64 {
  per_element(i => {
    limits = @limits[i]
    as_float(max(max(limits.low - composition[i], composition[i] - limits.high), 0))
  }).sum()
}
