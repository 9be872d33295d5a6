import ./syntax

test "every pattern counts, whichever tier it's in" {
  count = each(0, 1, 16, 17, 272, 273, 300)
  var tiers = Tiers(List.filled_by(count, at => syntax.parse("n{at}.dc[1-9]")))
  for number in 0..310 { expect tiers.matches("n{number}.dc5") == (number < count) }
}
