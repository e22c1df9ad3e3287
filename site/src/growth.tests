expect ["0", "100", "020", " 20 ", "20%", "20 % "].filter_map(it => read_percent(it))
  == [0, 100, 20, 20, 20, 20]

test "nothing else is a percent" {
  entry =
    each("101", "-5", "2.5", "2,5", "1e1", "2 0", "lots", "", " ", "%", "18446744073709551636")
  expect read_percent(entry) is none
}
