// Shares out items among a few bins, so that the bins weigh about the same.

// Returns each item's bin. The heaviest go first, each to the bin that's lightest so far.
pub fn bins_for<bin_count>(weights: [Int]) -> List<Int> {
  var bins = List.filled(weights.size, 0), loads = [0; bin_count]
  for item in List.filled_by(weights.size, item => item).sorted_by(item => -weights[item]) {
    bins[item] = loads.find_min_by(load => load) else panic("there are bins")
    loads[bins[item]] += weights[item]
  }

  bins
}

test "the heaviest items go first, and a tie goes to the first item and the first bin" {
  expect bins_for<2>([1, 5, 2, 2]) == [1, 0, 1, 1]
  expect bins_for<3>([4, 4, 4, 4]) == [0, 1, 2, 0]
  expect bins_for<3>([]).is_empty()
}

test "no two bins differ by more than the heaviest item" (weights: List<u16>) {
  var loads = [0; 4]
  for item, bin in bins_for<4>(weights.map(weight => Int(weight))) { loads[bin] += weights[item] }
  for one in loads {
    expect loads.all(other => one - other <= (weights.max() else 0))
  }
}
