// Whether gas may be recovered from a machine into a cylinder.
import json { Json }
import ./fields { Grams, PositiveGrams }

// What's in a machine or a cylinder. `gas` is in its standard spelling.
pub data Contents { gas: Str, is_mixed: Bool }

// Nobody knows what a mixture holds, so it's never the same as anything else.
pub fn would_mix(one: Contents, other: Contents) -> Bool {
  one.gas != other.gas or one.is_mixed or other.is_mixed
}

// `heaviest_g` is the most that the cylinder may weigh, and `reserved_g` is promised to other
// plans.
pub data Space { heaviest_g: Grams, tare_g: Grams, fill_limit_g: Grams, reserved_g: Size }

// This is negative if the cylinder is overfilled, or more is promised than it can take.
pub fn Space.room_g(self) -> Int { @fill_limit_g - (@heaviest_g - @tare_g) - @reserved_g }

pub type Hazard = mixed_gases | over_fill_limit
pub Hazard is Json

// Returns why a recovery mustn't go ahead, or none if it may.
pub fn find_hazard(
  machine: Contents,
  cylinder: Contents,
  space: Space,
  grams: PositiveGrams,
) -> Hazard? {
  spec is_one_gas = machine.gas == cylinder.gas and not machine.is_mixed and not cylinder.is_mixed
  spec fits = space.heaviest_g + space.reserved_g + grams <= space.tare_g + space.fill_limit_g
  claim (result is none) == (is_one_gas and fits)
  claim (result == :mixed_gases) == not is_one_gas

  if would_mix(machine, cylinder) { return :mixed_gases }
  if grams > space.room_g() { return :over_fill_limit }
  none
}

// However much of what was promised really arrives, the cylinder isn't overfilled.
pub proof fn never_overfills(
  machine: Contents,
  cylinder: Contents,
  space: Space,
  grams: PositiveGrams,
  arrived_g: Int,
) {
  require arrived_g <= space.reserved_g + grams
  claim if find_hazard(machine, cylinder, space, grams) is none {
    space.heaviest_g + arrived_g - space.tare_g <= space.fill_limit_g
  }
}
