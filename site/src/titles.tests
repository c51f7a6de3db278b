import ./reading { read_puzzle }

test "each split of the same words has its own title, and the usual one's is as it always was" {
  titles = ["1", "2", "3", "4"].map(left => title_of(read_puzzle("lemon", "melon", left)))
  expect titles[1] == "lemon into melon" and Set.of(titles).size == 4
}
