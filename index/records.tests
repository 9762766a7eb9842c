import ./timelines { records_for }

test "the first record that's out of order is found, wherever the parts end" {
  check_size = each(1, 2, 3, 5, 99)
  for count in 0..12 {
    sorted = List.filled_by(count, i => i / 2)
    expect first_out_of_order(records_for(sorted, 9), 9, 0, check_size) is none
    for first in 0..count {
      for second in first..count {
        var times = copy sorted
        times[first] = -1
        times[second] = -2
        expect first_out_of_order(records_for(times, 9), 9, 0, check_size) == first
      }
    }
  }
}
