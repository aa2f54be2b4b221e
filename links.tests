test "a comment that holds two others together says so, and they part without it" {
  var all = Links.new(1), part_of = List<u32>()
  middle = all.push(0b00, [])
  _ = all.push(0b01, [middle])
  _ = all.push(0b10, [middle])
  expect [0, 1, 2].map(serial => all.may_split_at(serial)) == [true, false, false]
  expect all.number_parts([0, 1, 2], 0, edit part_of) == 1
  expect all.number_parts([1, 2], 1, edit part_of) == 2
}
