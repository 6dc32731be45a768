// Why the machine stopped at an instruction that it couldn't carry out.
import ./bound { Bound }
import ./ideal { Stop }
import ./program { cell_count }

pub type Trap =
  | out_of_range(bound: Bound, limit: Bound)  // A result with this bound might have wrapped around.
  | division_by_zero
  | bad_address(i32)
  | index_overflow
  | no_more_input
  | exceeds_cap
  | inexact

pub Trap is Shown {
  fn text(self) -> Text {
    match self {
      :out_of_range(bound, limit) =>
        "the result might wrap around: its bound is {bound}, and the range ends at {limit}"
      :division_by_zero => "division by zero"
      :bad_address(address) => "the address {address} isn't from 0 to {cell_count - 1}"
      :index_overflow => "the result doesn't fit in an index register"
      :no_more_input => "the input has no more numbers"
      :exceeds_cap => "the number exceeds its cap"
      :inexact => "the division isn't exact"
    }
  }
}

// Only this kind of trap can be cured by more lanes.
pub fn Trap.is_out_of_range(self) -> Bool { self is :out_of_range(..) }

pub spec fn Trap.ideal(self) -> Stop {
  match self {
    :out_of_range(bound, _) => :out_of_range(bound.value())
    :division_by_zero => :division_by_zero
    :bad_address(address) => :bad_address(address)
    :index_overflow => :index_overflow
    :no_more_input => :no_more_input
    :exceeds_cap => :exceeds_cap
    :inexact => :inexact
  }
}
