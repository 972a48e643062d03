// How well a day went, from its articles' worth and the best that its agenda allows.

pub fn stars(worth: Int, best: Int) -> Int {
  if worth >= best { 3 } else if worth * 2 >= best { 2 } else if worth > 0 { 1 } else { 0 }
}

expect [-3, 0, 1, 4, 5, 9, 10].map(worth => stars(worth, 10)) == [0, 0, 1, 1, 2, 2, 3]
