// A tactic may win back the same setback again and again, so its totals can outgrow any one score.
test "a tactic's totals are exact, however large its savings" (
  savings: List<(Int, Int, Int, Int)>,
) {
  var gains: List<Gain> = [Gain {}]
  for (missed_farms, excess_litres, late_minutes, metres) in savings {
    gains = award(gains, [0], Score { missed_farms, excess_litres, late_minutes, metres })
  }

  total = gains[0].saved
  expect total.missed_farms == savings.sum(saved => i128(saved.0))
  expect total.excess_litres == savings.sum(saved => i128(saved.1))
  expect total.late_minutes == savings.sum(saved => i128(saved.2))
  expect total.metres == savings.sum(saved => i128(saved.3))
}
