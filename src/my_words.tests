import ./samples { meter, notch }

test "a word is added once, as it was first given, and other sounds make another" {
  first = Word { spelling: "o’ther", sounds: [:dh, :r] }
  other = Word { ..first, sounds: [:t, :r] }
  var mine = MyWords.new([notch, meter])
  expect mine.add(first) == first
  expect mine.add(Word { spelling: "o'ther", sounds: [:th, :r] }) == first
  expect mine.add(meter) == meter and mine.add(other) == other
  expect mine.in_order == [notch, meter, first, other]
}
