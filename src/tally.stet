// How many does have an option, and whether that fills it.
import big { Nat }

pub spec fn count_of(choices: [Size], option: Int) -> Int {
  choices.count(choice => choice == option)
}

pub fn is_full(taken: Size, capacity: Nat) -> Bool {
  claim result == (taken == capacity.value())

  capacity.to_u64() == u64(taken)
}
