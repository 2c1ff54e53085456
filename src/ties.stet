// Of the choices that tie on cost, finds those that give the first doe the earliest option, then
// the second doe, and so on.
//
// Each doe in turn takes the earliest option that later does can make room in, and then stays
// there.
import big { Nat }

// An option takes up to `capacity` does, or just that many if it has to be filled.
pub data Quota { capacity: Nat, must_fill: Bool }

// `options` has those that each doe may have, in order.
pub data Ties { options: List<List<Size>>, quotas: List<Quota> }

pub fn is_full(taken: Size, capacity: Nat) -> Bool { capacity.to_u64() == u64(taken) }

// Each doe's option, and for each option, how many does it has and which of them may still move.
data Draft { choices: List<Size>, taken: List<Size>, movable: List<Set<Size>> }

// How an extra doe is passed on to an option: `doe` moves there from the option `from`. If there's
// no `doe`, `from` has room for one more, and this option makes do with one fewer.
data Step { from: Size, doe: Size? }

fn Draft.new(take choices: List<Size>, options: Size) -> Draft {
  var movable = List.filled(options, Set<Size>())
  for doe, choice in choices { movable[choice].add(doe) }
  Draft { choices, taken: movable.map(does => does.size), movable }
}

// Gives a step to each new option that an extra doe at `start` can be passed on to, until `goal`
// has one. Returns those options, after `start`.
fn Draft.explore(self, ties: Ties, start: Size, goal: Size, edit steps: [Step?]) -> List<Size> {
  var reached: List<Size> = [start], explored = 0, has_found_room = false
  while explored < reached.size and steps[goal] is none {
    from = reached[explored]
    explored += 1
    for doe in @movable[from] {
      reach(ties.options[doe], Step { from, doe }, edit steps, edit reached)
    }

    // Every option with room leads to the same ones.
    if not has_found_room and not is_full(@taken[from], ties.quotas[from].capacity) {
      has_found_room = true
      for option, quota in ties.quotas {
        if not quota.must_fill {
          reach([option], Step { from, doe: none }, edit steps, edit reached)
        }
      }
    }
  }

  reached
}

fn reach(options: [Size], step: Step, edit steps: [Step?], edit reached: List<Size>) {
  for option in options {
    if steps[option] is not none { continue }
    steps[option] = step
    reached.push(option)
  }
}

// Makes the moves of the steps that lead around from an option and back to it.
fn Draft.move_around(edit self, steps: [Step?], end: Size) {
  var option = end
  loop {
    step = steps[option] else panic("a step comes from an option that has one")
    if step.doe is some(doe) {
      @movable[step.from].swap_remove(doe)
      @taken[step.from] -= 1
      @movable[option].add(doe)
      @taken[option] += 1
      @choices[doe] = option
    }

    option = step.from
    if option == end { return }
  }
}

// Gives a doe for good the earliest option from which moves lead around to the place that she
// leaves.
fn Draft.settle(edit self, ties: Ties, doe: Size) {
  own = @choices[doe]
  var steps = List<Step?>.filled(ties.quotas.size, none)
  for option in ties.options[doe] {
    if option == own { break }
    if steps[option] is not none { continue }

    steps[option] = Step { from: own, doe }
    _ = @explore(ties, option, own, edit steps)
    if steps[own] is not none {
      @move_around(steps, own)
      break
    }
  }

  @movable[@choices[doe]].swap_remove(doe)
}

// `start` has to be one of the ways to give each doe one of her options, within the quotas.
pub fn Ties.earliest(self, take start: List<Size>) -> List<Size> {
  var draft = Draft(start, @quotas.size)
  for doe in 0..@options.size { draft.settle(self, doe) }
  draft.choices
}
