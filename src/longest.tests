fn kept(spans: [(Size, Size)]) -> List<Size> {
  keep_longest(spans.map(((start, end)) => Mention { start, end, species: 0 }), 20)
}

test "a name inside a longer one is dropped, wherever it sits" {
  expect kept([(0, 10), each((0, 3), (4, 6), (7, 10))]) == [0]
}

test "of two names that overlap the longer wins, and then the earlier" {
  expect kept([(0, 5), (3, 10)]) == [1]
  expect kept([(0, 5), (3, 8)]) == [0]
}

test "a name inside a longer one is dropped even if that one loses too" {
  expect kept([(0, 9), (10, 12), (6, 12)]) == [0]
}

test "names that only touch are both kept" {
  expect kept([(0, 5), (5, 20)]) == [0, 1]
  expect kept([]) == []
}
