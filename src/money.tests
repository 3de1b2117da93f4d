test prorate {
  100, [100, 100, 100] => [34, 33, 33]
  100, [100, 200]      => [33, 67]
  2, [1, 1, 1]         => [1, 1, 0]
  1, [0, 5, 0]         => [0, 1, 0]
  0, [5, 7]            => [0, 0]
  50, [5, 7]           => [5, 7]
  50, [0, 0]           => [0, 0]
}

test divide {
  100, [1, 3], [100, 100]        => [25, 75]
  101, [1, 1], [100, 100]        => [51, 50]
  100, [6, 1, 3], [20, 100, 100] => [20, 20, 60]
  100, [1, 0, 0], [40, 100, 200] => [40, 20, 40]
  100, [1, 1], [30, 40]          => [30, 40]
  0, [0, 0], [5, 5]              => [0, 0]
}

test "the largest amounts are divided exactly" {
  most = Int.max_value()
  expect prorate(most, [most, most]) == [most / 2 + 1, most / 2]
  expect divide(most, [most, most], [most, most]) == [most / 2 + 1, most / 2]
}

test format {
  0         => "0.00"
  5         => "0.05"
  123456789 => "1,234,567.89"
  -100000   => "-1,000.00"
  -5        => "-0.05"
}

test "twice the largest amount is formatted exactly" {
  twice = i128(Int.max_value()) * 2
  expect format(twice) == "184,467,440,737,095,516.14"
  expect format(-twice) == "-184,467,440,737,095,516.14"
}
