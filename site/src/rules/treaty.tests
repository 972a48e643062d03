const ships = clause("Ships shall be", "rescued", 2)
const geese = clause("Geese shall be", "knighted", -3)
const waved = ships.rewording("waved at", -2)
const towed = ships.rewording("towed home", 3)
const soup = ships.rider("with soup", 1)
const tuesdays = ships.rider("on Tuesdays", -1)

fn texts(passed: [Motion]) -> List<Text> { draft(passed).map(it => it.text()) }

test "the treaty has every passed clause, in order" {
  expect texts([]).is_empty()
  expect texts([geese, ships]) == ["Geese shall be knighted.", "Ships shall be rescued."]
}

test "amendments apply in the order that they passed" {
  expect texts([ships, waved, towed]) == ["Ships shall be towed home."]
  expect texts([ships, towed, waved]) == ["Ships shall be waved at."]
  expect texts([ships, soup, tuesdays]) == ["Ships shall be rescued, with soup, on Tuesdays."]
  expect texts([ships, towed, soup]) == ["Ships shall be towed home, with soup."]
  expect texts([ships, soup, towed]) == ["Ships shall be towed home."]
}

test "an amendment changes only its own clause, and only if that has already passed" {
  expect texts([ships, geese, waved]) == ["Ships shall be waved at.", "Geese shall be knighted."]
  expect texts([geese, waved]) == ["Geese shall be knighted."]
  expect texts([waved, ships]) == ["Ships shall be rescued."]
}

test "a treaty is worth what its final words are" {
  expect worth(draft([ships, geese])) == -1
  expect worth(draft([ships, tuesdays, towed, soup])) == 4
  expect draft([ships, towed])[0].original_text() == "Ships shall be rescued."
}
