import ./plain_reports { percentage_text }

fn over(numerator: u64, halvings: Size) -> Fraction {
  lowest_terms(Nat.from_u64(numerator), halvings)
}

expect "{over(0, 5)} {over(8, 3)} {over(12, 6)}" == "0 1 3/16"
expect "{over(1, 2).mean(over(3, 4))}" == "7/32"
expect "{over(1, 70).mean(Fraction.whole(1))}" == "1180591620717411303425/2361183241434822606848"

expect over(0, 0).percentage() == "0%"
expect over(1, 1).percentage() == "50%"
expect over(1, 3).percentage() == "12.5%"
expect over(1, 4).percentage() == "6.25%"
expect over(1, 5).percentage() == "about 3.13%"
expect over(1, 6).percentage() == "about 1.56%"
expect over(1, 14).percentage() == "about 0.01%"
expect over(1, 15).percentage() == "less than 0.01%"
expect over(32_767, 15).percentage() == "more than 99.99%"

test "every chance in 65,536ths has the model's percentage" {
  for top in 0..65_536 {
    expect over(u64(top), 16).percentage() == percentage_text((top, 65_536))
  }
}
