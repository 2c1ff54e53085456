import ./pedigrees { sample }

test "a shared ancestor is as far back as its shortest line" {
  expect assess(sample(), 2, 5).shared == [Shared { goat: 0, from_buck: 1, from_doe: 1 }]
}

test "one of the pair can be the shared ancestor" {
  expect assess(sample(), 5, 3).shared == [
    Shared { goat: 3, from_buck: 1, from_doe: 0 },
    Shared { goat: 0, from_buck: 1, from_doe: 1 },
  ]
}

test "the gaps are those in the pair's own ancestry, nearest first" {
  expect assess(sample(), 2, 3).gaps == [
    Gap { goat: 3, no_father: false, no_mother: true, side: :doe, distance: 0 },
    Gap { goat: 0, no_father: true, no_mother: true, side: :both, distance: 1 },
    Gap { goat: 1, no_father: true, no_mother: true, side: :buck, distance: 1 },
  ]
}
