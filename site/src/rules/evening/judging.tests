test "the dance is won when all the secret couples are partners, and not before the music" {
  var evening = lined_up([(0, 6), (2, 7), (4, 11)])
  expect not evening.is_won()
  evening.dance()
  expect evening.is_won() and evening.roses() == 3
}

test "the unattached may change partners, but the sweethearts may not" {
  for (one, other, is_won) in [(1, 9, true), (0, 6, true), (0, 9, false), (0, 2, false)] {
    var evening = lined_up([(0, 6), (2, 7), (4, 11)])
    evening.swap(one, other)
    evening.dance()
    expect evening.is_won() == is_won
  }
}
