import ./day_checks

test "each day is well formed, and its solution wins the best treaty that its agenda allows" {
  day_checks.expect_fair(all[each(0..all.size)])
}

test "the filibuster's yawn goes round until a second one stops it" {
  expect sitting.replay(filibuster(), [4]).votes().all(vote => vote.is_passed)
  expect sitting.replay(filibuster(), [4, 24]).room.bouts.all(bout => bout.ends < 35)
}

test "without the inoculation, the bloc ruins the vaccines" {
  ruined = sitting.replay(inoculation(), [13]).articles()
  expect ruined[0].text() == "Vaccines shall be replaced by a brisk walk."
  saved = sitting.replay(inoculation(), [9, 13]).articles()
  expect saved[0].text() == "Vaccines shall be free to every child."
}
