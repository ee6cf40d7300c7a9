test "two parts that would both round up still add up to the rounded total" {
  // 10.6 and 5.6 minutes make 16.2.
  expect rounded(636_000, 336_000, 4) == Minutes { driving: 11, charging: 5, stopping: 4 }
}

test "two parts that would both round down still add up to the rounded total" {
  // 10.4 and 5.4 minutes make 15.8.
  expect rounded(624_000, 324_000, 0) == Minutes { driving: 10, charging: 6, stopping: 0 }
}

test "shares are as even as whole minutes allow" {
  expect share_out(100, [1, 1, 1]) == [33, 34, 33]
  expect share_out(9, [2, 1, 0]) == [6, 3, 0]
  expect share_out(0, [0]) == [0]
}

test "no share is a minute or more from its exact size" (total: u16, weights: List<u16>) {
  sizes = weights.map(weight => Size(weight)) + [1]
  for i, share in share_out(total, sizes) {
    expect (share * sizes.sum() - Int(total) * sizes[i]).abs() < sizes.sum()
  }
}
