// A loop that reconstructs small numbers on the most lanes gets this far in about a day.
test "the cycles are reported when they pass 2^63" {
  cycles = Cycles { lane_work: 3 << 31, reconstructions: 1 << 31, lane_count: 65_536 }
  expect cycle_table(cycles) == """
    lane work                   6,442,450,944 cycles   0.0%
    reconstruction  9,223,372,036,854,775,808 cycles 100.0%  (2,147,483,648 at 4,294,967,296 each)
    """
}

test "a run with no cycles has no shares" {
  expect cycle_table(Cycles { lane_work: 0, reconstructions: 0, lane_count: 3 }) == """
    lane work       0 cycles   0.0%
    reconstruction  0 cycles   0.0%  (0 at 9 each)
    """
}
