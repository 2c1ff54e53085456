import ./plain_reports { percentage_text }

fn over(numerator: u64, halvings: Size) -> Fraction {
  lowest_terms(Nat.from_u64(numerator), halvings)
}

expect [over(0, 5), over(8, 3), over(12, 6)].map(chance => chance.halvings) == [0, 0, 4]
expect "{over(0, 5).rational()} {over(8, 3).rational()} {over(12, 6).rational()}" == "0 1 3/16"
expect "{over(1, 2).mean(over(3, 4)).rational()}" == "7/32"

expect "{over(1, 70).mean(Fraction.whole(1)).rational()}"
  == "1180591620717411303425/2361183241434822606848"

expect over(0, 0).rational().percentage() == "0%"
expect over(1, 1).rational().percentage() == "50%"
expect over(1, 3).rational().percentage() == "12.5%"
expect over(1, 4).rational().percentage() == "6.25%"
expect over(1, 5).rational().percentage() == "about 3.13%"
expect over(1, 6).rational().percentage() == "about 1.56%"
expect over(1, 14).rational().percentage() == "about 0.01%"
expect over(1, 15).rational().percentage() == "less than 0.01%"
expect over(32_767, 15).rational().percentage() == "more than 99.99%"

test "every chance in 65,536ths has the model's percentage" {
  for top in 0..65_536 {
    expect over(u64(top), 16).rational().percentage() == percentage_text((top, 65_536))
  }
}
