// What a run has cost, divided between the two kinds of cycle.
must not panic

pub data Cycles { lane_work: Int, reconstructions: Int, lane_count: Size }

// With k lanes, Garner's algorithm takes k(k-1)/2 steps to find a number's mixed-radix digits, and
// k(k+1)/2 to turn those into binary. Each step takes a cycle.
pub fn Cycles.per_reconstruction(self) -> Int { @lane_count * @lane_count }

pub fn Cycles.reconstruction_work(self) -> Int {
  claim result == @reconstructions * @lane_count * @lane_count

  @reconstructions * @per_reconstruction()
}

pub fn Cycles.total(self) -> Int { @lane_work + @reconstruction_work() }
