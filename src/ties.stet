// Of the choices that tie on cost, finds those that give the first doe the earliest option, then
// the second doe, and so on. As in a market, an option is one of the bucks, or no buck.
//
// Each doe in turn takes the earliest option that later does can make room in, and then stays
// there. The earlier ones that she can't have form a dead end, and those are checked at the end.
part ties_proof

import big { Nat }
import ./tally { count_of, is_full }

// An option takes up to `capacity` does, or just that many if it has to be filled.
pub data Quota { capacity: Nat, must_fill: Bool }

// `options` has those that each doe may have, in order.
pub data Ties { options: List<List<Size>>, quotas: List<Quota> }

pub spec fn Quota.allows(self, taken: Int) -> Bool {
  taken == @capacity.value() or (taken < @capacity.value() and not @must_fill)
}

pub spec fn Ties.allows(self, choices: [Size]) -> Bool {
  choices.size == @options.size
    and (every doe in 0..choices.size { @options[doe].has(choices[doe]) })
    and (every choice in choices { choice < @quotas.size })
    and every option in 0..@quotas.size { @quotas[option].allows(count_of(choices, option)) }
}

// Whether `a` has the earlier option for the first doe that they differ on, if there is one.
pub spec fn is_as_early(a: [Size], b: [Size]) -> Bool {
  a.size == b.size and every doe in 0..a.size {
    if a[..doe] == b[..doe] { a[doe] <= b[doe] }
  }
}

// Each doe's option, and for each option, how many does it has and which of them may still move.
data Arrangement { choices: List<Size>, taken: List<Size>, movable: List<Set<Size>> }

// How an extra doe is passed on to an option: `doe` moves there from the option `from`. If there's
// no `doe`, `from` has room for one more, and this option makes do with one fewer.
data Step { from: Size, doe: Size? }

fn Arrangement.new(take choices: List<Size>, options: Size) -> Arrangement {
  var movable = List.filled(options, Set<Size>())
  for doe, choice in choices { movable[choice].add(doe) }
  Arrangement { choices, taken: movable.map(does => does.size), movable }
}

// Gives a step to each new option that an extra doe at `start` can be passed on to, until `goal`
// has one. Returns those options, after `start`.
fn Arrangement.explore(
  self,
  ties: Ties,
  start: Size,
  goal: Size,
  edit steps: [Step?],
) -> List<Size> {
  var reached: List<Size> = [start], explored = 0, has_found_room = false
  while explored < reached.size and steps[goal] is none {
    from = reached[explored]
    explored += 1
    for doe in @movable[from] {
      reach(ties.options[doe], Step { from, doe }, edit steps, edit reached)
    }

    // Every option with room leads to the same ones.
    if not has_found_room and not is_full(@taken[from], ties.quotas[from].capacity) {
      has_found_room = true
      for option, quota in ties.quotas {
        if not quota.must_fill {
          reach([option], Step { from, doe: none }, edit steps, edit reached)
        }
      }
    }
  }

  reached
}

fn reach(options: [Size], step: Step, edit steps: [Step?], edit reached: List<Size>) {
  for option in options {
    if steps[option] is not none { continue }
    steps[option] = step
    reached.push(option)
  }
}

// Makes the moves of the steps that lead around from an option and back to it.
fn Arrangement.move_around(edit self, steps: [Step?], end: Size) {
  var option = end
  loop {
    step = steps[option] else panic("a step comes from an option that has one")
    if step.doe is some(doe) {
      @movable[step.from].swap_remove(doe)
      @taken[step.from] -= 1
      @movable[option].add(doe)
      @taken[option] += 1
      @choices[doe] = option
    }

    option = step.from
    if option == end { return }
  }
}

// Gives a doe the earliest option from which moves lead around to the place that she leaves, and
// keeps her there. Returns which options are in her dead end.
fn Arrangement.settle(edit self, ties: Ties, doe: Size) -> List<Bool> {
  own = @choices[doe]
  var steps = List<Step?>.filled(ties.quotas.size, none)
  var dead_end = List.filled(ties.quotas.size, false)
  for option in ties.options[doe] {
    if option == own { break }
    if steps[option] is not none { continue }

    steps[option] = Step { from: own, doe }
    reached = @explore(ties, option, own, edit steps)
    if steps[own] is not none {
      @move_around(steps, own)
      break
    }

    for tried in reached { dead_end[tried] = true }
  }

  @movable[@choices[doe]].swap_remove(doe)
  dead_end
}

// Whether the options `inside` have all of a doe's earlier ones, but can't take her: no later doe
// can leave them, and either they're all full, or no other option can spare a doe.
spec fn Ties.is_dead_end(self, choices: [Size], doe: Size, inside: [Bool]) -> Bool {
  doe < choices.size
    and choices.size == @options.size
    and inside.size == @quotas.size
    and (every later in doe..choices.size { choices[later] < inside.size })
    and not is_in(inside, choices[doe])
    and (every option in @options[doe] { option >= choices[doe] or is_in(inside, option) })
    and (every later in doe + 1..choices.size {
      if is_in(inside, choices[later]) {
        every option in @options[later] { is_in(inside, option) }
      }
    })
    and ((every option in 0..inside.size {
      if inside[option] {
        count_of(choices, option) == @quotas[option].capacity.value()
      }
    })
      or every option in 0..inside.size {
        inside[option]
          or (@quotas[option].must_fill and @quotas[option].allows(count_of(choices, option)))
      })
}

spec fn is_in(inside: [Bool], option: Size) -> Bool { option < inside.size and inside[option] }

fn Ties.check_dead_end(self, choices: [Size], taken: [Size], doe: Size, inside: [Bool]) -> Bool {
  require choices.size == @options.size, inside.size == @quotas.size, taken.size == @quotas.size
  proved require every option in 0..taken.size { taken[option] == count_of(choices, option) }
  claim if result { @is_dead_end(choices, doe, inside) }

  own = choices[doe]
  if inside[own] or @options[doe].any(option => option < own and not inside[option]) {
    return false
  }

  for later in doe + 1..choices.size {
    if inside[choices[later]] and not @options[later].all(option => inside[option]) { return false }
  }

  var has_room = false, can_spare = false
  for option, quota in @quotas {
    is_open = not is_full(taken[option], quota.capacity)
    if inside[option] and is_open { has_room = true }
    if not inside[option] and (is_open or not quota.must_fill) { can_spare = true }
  }

  not (has_room and can_spare)
}

// `start` has to be one of the ways to give each doe one of her options, within the quotas.
pub fn Ties.earliest(self, take start: List<Size>) -> List<Size> {
  claim every other: List<Size> {
    if @allows(other) { is_as_early(result, other) }
  }

  var arrangement = Arrangement(start, @quotas.size), dead_ends = List<List<Bool>>()
  for doe in 0..@options.size { dead_ends.push(arrangement.settle(self, doe)) }

  choices = take arrangement.choices
  taken = List.filled_by(@quotas.size, option => Size(choices.count(choice => choice == option)))
  if choices.size != @options.size { panic("each doe has a choice") }
  for doe, inside in dead_ends {
    if not @check_dead_end(choices, taken, doe, inside) {
      panic("no doe can have an earlier option")
    }
  }

  prove every other: List<Size> {
    if @allows(other) { is_as_early(choices, other) }
  } by {
    prove every doe in 0..choices.size {
      if choices[..doe] == other[..doe] { choices[doe] <= other[doe] }
    } by {
      no_choices_enter_a_dead_end(self, choices, other, doe, dead_ends[doe])
    }
  }

  choices
}
