// What the processor does, said with whole numbers and no remainders. It's only used by proofs.
import ./bound { rounded_up }

// A true integer, and the bound that the machine keeps for it.
pub spec data Number { value: Int, bound: Int }

pub spec fn exactly(value: Int) -> Number {
  Number { value, bound: rounded_up(max(value, -value)) }
}

pub spec fn Number.plus(self, other: Number) -> Number {
  Number { value: @value + other.value, bound: rounded_up(@bound + other.bound) }
}

pub spec fn Number.minus(self, other: Number) -> Number {
  Number { value: @value - other.value, bound: rounded_up(@bound + other.bound) }
}

pub spec fn Number.times(self, other: Number) -> Number {
  Number { value: @value * other.value, bound: rounded_up(@bound * other.bound) }
}
