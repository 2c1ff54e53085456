import ./plain_reports { percentage_text }

fn over(top: Int, bottom: Int) -> Rational {
  Rational { top: Nat.from_u64(u64(top)), bottom: Nat.from_u64(u64(bottom)) }
}

expect "{over(0, 7)} {over(6, 6)} {over(3, 144)} {over(5, 12)}" == "0 1 1/48 5/12"

expect over(2, 32).with_percentage() == "1/16 (6.25%)"

expect over(1, 48).percentage() == "about 2.08%"
expect over(1, 80).percentage() == "1.25%"
expect over(1, 20_000).percentage() == "about 0.01%"
expect over(1, 20_001).percentage() == "less than 0.01%"

expect over(1, 16).is_at_most(over(625, 10_000)) and over(625, 10_000).is_at_most(over(1, 16))
expect not over(1, 32).is_at_most(over(31_249, 1_000_000))

test "every chance with a denominator of up to 200 has the model's percentage" {
  for bottom in 1..=200 {
    for top in 0..bottom {
      expect over(top, bottom).percentage() == percentage_text((top, bottom))
    }
  }
}
