import timelines { Ratio, gap, leaf, parallel, sequence }

test "a sequence adds up its parts, and a parallel group lasts as long as its longest" {
  chord = parallel([leaf('b', "1/2"), leaf('c', "2")])
  timeline = sequence<Char>([leaf('a', "1/3"), gap("1/6"), chord]).resolve()
  expect timeline.length() == "5/2"
  expect timeline.length_of([]) == Ratio(5, 2)
  expect timeline.length_of([1]) == Ratio(1, 6)
  expect timeline.length_of([2]) == Ratio(2)
  expect timeline.length_of([2, 0]) == Ratio(1, 2)
}

test "a path that leads nowhere has no length" {
  timeline = sequence([leaf('a', "1")]).resolve()
  expect timeline.length_of([each(-1, 1, Int.max_value())]) is none
  expect timeline.length_of([0, 0]) is none
}

test "an empty group takes no time" {
  expect sequence<Char>([]).resolve().length() == "0"
  expect parallel<Char>([]).resolve().length() == "0"
}

test "a negative length is refused" {
  expect leaf('a', "-1/2") fails :negative_length(_)
  expect gap<Char>("-1") fails :negative_length(_)
}
