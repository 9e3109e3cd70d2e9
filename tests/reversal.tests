import random
import timelines { leaf, parallel, sequence }

import ./printing { active_at, in_brief }
import ./random_trees { Numbers, build, random_tree }

test "a reversed sequence plays backward, and a boundary still belongs to what plays later" {
  timeline = sequence([leaf('a', "1"), leaf('b', "2")]).reversed().resolve()
  expect in_brief(timeline.events()) == "b 0..2, a 2..3"
  expect active_at(timeline, "1/2") == "b at 3/2"
  expect active_at(timeline, "2") == "a at 1"
  expect timeline.length_of([0]) == "1"
}

test "reversed parallel parts end together" {
  group = parallel([leaf('a', "1"), leaf('b', "3"), leaf('c', "3")])
  expect in_brief(group.reversed().resolve().events()) == "b 0..3, c 0..3, a 2..3"
}

test "passes count down in a reversed repeat, and up in a repeat of something reversed" {
  down = leaf('a', "1").repeated(3).reversed()
  up = leaf('a', "1").reversed().repeated(3)
  expect down.resolve().events().map(event => event.passes[0].index) == [2, 1, 0]
  expect up.resolve().events().map(event => event.passes[0].index) == [0, 1, 2]
}

test "reversing twice gives the same events, even with a group in between" (seed: u64) {
  var rng = random.new(seed)
  part = build(random_tree(edit rng, each(Numbers.all)))
  expect part.reversed().reversed().resolve().events() == part.resolve().events()
  expect sequence([part.reversed()]).reversed().resolve().events() == part.resolve().events()
}
