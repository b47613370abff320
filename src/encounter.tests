import ./rules

test "ships start well apart, and pass within half a mile in nine turns if nobody acts" {
  for seed in 0..2000 {
    var rng = random.new(seed)
    Both { alpha, bravo } = draw(edit rng, 30)
    start = bravo.position - alpha.position
    expect start.length() > 1.8
    expect vector.closest_approach(start, bravo.position_after(9) - alpha.position_after(9)) <= 0.5
  }
}

test "either player may be the one who overtakes" {
  var by_alpha = 0, by_bravo = 0
  for seed in 0..600 {
    var rng = random.new(seed)
    Both { alpha, bravo } = draw(edit rng, 30)
    if rules.starts_overtaking(alpha, bravo) { by_alpha += 1 }
    if rules.starts_overtaking(bravo, alpha) { by_bravo += 1 }
  }

  expect 70 <= by_alpha <= 130
  expect 70 <= by_bravo <= 130
}
