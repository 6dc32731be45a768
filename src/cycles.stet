// What a run has cost, divided between the two kinds of cycle.
//
// The totals are big integers, since on many lanes they can outgrow an Int within a day.
must not panic

import big

pub data Cycles { lane_work: Int, reconstructions: Int, lane_count: Size }

// With k lanes, Garner's algorithm takes k(k-1)/2 steps to find a number's mixed-radix digits, and
// k(k+1)/2 to turn those into binary. Each step takes a cycle.
pub fn Cycles.per_reconstruction(self) -> big.Integer {
  claim result.value() == @lane_count * @lane_count

  big.Integer.from_int(@lane_count).mul_int(@lane_count)
}

pub fn Cycles.reconstruction_work(self) -> big.Integer {
  claim result.value() == @reconstructions * @lane_count * @lane_count

  @per_reconstruction().mul_int(@reconstructions)
}

pub fn Cycles.total(self) -> big.Integer {
  claim result.value() == @lane_work + @reconstructions * @lane_count * @lane_count

  @reconstruction_work().add_int(@lane_work)
}
