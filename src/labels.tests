test "everyday numbers are written in plain digits" {
  expect for_numbers([-0.5, 0.0, 0.5, 1.0]) == ["-0.5", "0", "0.5", "1"]
  expect for_numbers([0.000_001, 1e7]) == ["0.000001", "10000000"]
}

test "if one number needs an exponent, they all get one" {
  expect for_numbers([0.0, 5e7, 1e8, 1.5e8]) == ["0", "5e7", "1e8", "1.5e8"]
  expect for_numbers([-2.5e-9, 1.0]) == ["-2.5e-9", "1e0"]
}

test "long numbers stay plain if an exponent wouldn't shorten them" {
  expect for_numbers([1_700_000_000.0, 1_700_000_020.0]) == ["1700000000", "1700000020"]
}
