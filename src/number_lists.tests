test "a list is sorted by value, and a repeat counts once" {
  expect Allowances.read("10,0,9,10") == Allowances { items: [0, 9, 10] }
  expect Windows.read("100,2,100") == Windows { items: [2, 100] }
  expect Windows.read("2,500") == Windows { items: [2, 500] }
}

test "a list with an empty or unfit item is refused" {
  text = each("", ",", "3,", ",3", "3,,4", "3,-1", "3, 4", "2.5", "x", "9223372036854775808")
  expect Allowances.read(text) is none and Windows.read(text) is none
  expect Windows.read(each("0", "1", "5,1")) is none
}

test "an item is read as it's written, unless it has a leading zero" (number: Allowance) {
  (before, after) = each(("", ""), ("7,", ""), ("", ",7"), ("7,+", ",7"))
  expect Allowances.read("{before}{number}{after}") is some(list) and list.items.has(number)

  padded = "{before}{each("0", "00")}{number}{after}"
  expect Allowances.read(padded) is none and Windows.read(padded) is none
}
