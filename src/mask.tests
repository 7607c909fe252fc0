test "a mask is laid out with the first nozzle in the lowest bit" {
  var mask = Mask {}
  expect mask.is_empty() and mask.count() == 0
  for nozzle in [1023, 33, 0, 31, 33] { mask.add(nozzle) }
  expect mask.words[..3] == [0x8000_0001, 2, 0] and mask.words[31] == 0x8000_0000
  expect mask.nozzles() == [0, 31, 33, 1023]
  expect mask.count() == 4 and not mask.is_empty()
}

test "a mask lists and counts the nozzles that it has" (mask: Mask) {
  expected =
    List.filled_by(max_nozzles, nozzle => Nozzle(nozzle)).filter(nozzle => mask.has(nozzle))
  expect mask.nozzles() == expected and mask.count() == expected.size
}
