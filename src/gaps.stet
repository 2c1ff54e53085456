// Finds the gaps in the records behind some bucks and does, who may be a pair or a whole season.
import ./ancestry { are_nearest }
import ./merge { Id }
import ./pedigree { Pedigree }

// Whose ancestry a goat is in.
pub type Side = buck | doe | both

// A goat with a parent that no chart records, which is assumed to be related to nobody. `distance`
// is how far back the goat is from the nearest of the bucks and does.
pub data Gap { goat: Id, no_father: Bool, no_mother: Bool, side: Side, distance: Int }

// Whether the list has, once each, just the goats in these goats' ancestry that lack a parent.
pub spec fn are_the_gaps(list: [Gap], family: Pedigree, bucks: [Id], does: [Id]) -> Bool {
  (every id in 0..family.goats.size {
    list.any(gap => gap.goat == id)
      == ((ancestry.is_behind(family, bucks, id) or ancestry.is_behind(family, does, id))
        and (family.goats[id].father is none or family.goats[id].mother is none))
  })
    and (every gap in list {
      is_accurate(gap, family) and is_placed(gap, family, bucks, does)
    })
    and list.all_distinct(gap => gap.goat)
    and is_nearest_first(list)
}

pub spec fn is_nearest_first(list: [Gap]) -> Bool {
  every i in 1..list.size { list[i - 1].distance <= list[i].distance }
}

pub spec fn is_accurate(gap: Gap, family: Pedigree) -> Bool {
  gap.goat < family.goats.size
    and gap.no_father == (family.goats[gap.goat].father is none)
    and gap.no_mother == (family.goats[gap.goat].mother is none)
}

// Whether a gap has the right side, and its distance from the nearest of the bucks and does.
pub spec fn is_placed(gap: Gap, family: Pedigree, bucks: [Id], does: [Id]) -> Bool {
  (gap.side is :buck | :both) == ancestry.is_behind(family, bucks, gap.goat)
    and (gap.side is :doe | :both) == ancestry.is_behind(family, does, gap.goat)
    and (ancestry.is_within(family, bucks, gap.goat, gap.distance)
      or ancestry.is_within(family, does, gap.goat, gap.distance))
    and not ancestry.is_within(family, bucks, gap.goat, gap.distance - 1)
    and not ancestry.is_within(family, does, gap.goat, gap.distance - 1)
}

// `of_bucks` and `of_does` have those goats' ancestors, each with its distance from the nearest.
pub fn find(
  family: Pedigree,
  of_bucks: Map<Id, Int>,
  of_does: Map<Id, Int>,
  bucks: ProofOnly<List<Id>>,
  does: ProofOnly<List<Id>>,
) -> List<Gap> {
  proved require are_nearest(of_bucks, family, bucks), are_nearest(of_does, family, does)
  claim are_the_gaps(result, family, bucks, does)

  found = list_gaps(family, of_bucks, of_does)
  prove every gap in found { is_placed(gap, family, bucks, does) } by {
    ancestry.none_is_nearer(family, bucks, of_bucks, gap.goat, gap.distance - 1)
    ancestry.none_is_nearer(family, does, of_does, gap.goat, gap.distance - 1)
  }

  found
}

spec fn is_gap(family: Pedigree, of_bucks: Map<Id, Int>, of_does: Map<Id, Int>, id: Id) -> Bool {
  id < family.goats.size
    and (of_bucks.has(id) or of_does.has(id))
    and (family.goats[id].father is none or family.goats[id].mother is none)
}

spec fn is_placed_by(gap: Gap, of_bucks: Map<Id, Int>, of_does: Map<Id, Int>) -> Bool {
  match (of_bucks.get(gap.goat), of_does.get(gap.goat)) {
    (none, none) => false
    (some(steps), none) => gap.side is :buck and gap.distance == steps
    (none, some(steps)) => gap.side is :doe and gap.distance == steps
    (some(a), some(b)) => gap.side is :both and gap.distance == min(a, b)
  }
}

fn list_gaps(family: Pedigree, of_bucks: Map<Id, Int>, of_does: Map<Id, Int>) -> List<Gap> {
  claim every id in 0..family.goats.size {
    if is_gap(family, of_bucks, of_does, id) { result.any(gap => gap.goat == id) }
  }

  claim every gap in result {
    is_accurate(gap, family)
      and is_gap(family, of_bucks, of_does, gap.goat)
      and is_placed_by(gap, of_bucks, of_does)
  }

  claim result.all_distinct(gap => gap.goat)
  claim is_nearest_first(result)

  var found = List<Gap>()
  for id, goat in family.goats {
    invariant found.all_distinct(gap => gap.goat) and every gap in found { gap.goat < id }

    if goat.father is not none and goat.mother is not none { continue }
    (side, distance) = match (of_bucks.get(id), of_does.get(id)) {
      (none, none) => continue
      (some(from_buck), none) => (Side.buck, from_buck)
      (none, some(from_doe)) => (Side.doe, from_doe)
      (some(from_buck), some(from_doe)) => (Side.both, min(from_buck, from_doe))
    }

    found.push(Gap {
      goat: id,
      no_father: goat.father is none,
      no_mother: goat.mother is none,
      side,
      distance,
    })
  }

  found.sort_by(gap => gap.distance)
  found
}
