// Assesses a proposed breeding pair.
import ./ancestry
import ./fraction { Fraction, is_same }
import ./herd { Herd }
import ./kinship
import ./merge { Id }
import ./pedigree { Pedigree }
import ./row { Role }

// An ancestor of both goats, and how many generations back it is from each. It may be one of the
// pair, if the other descends from it.
pub data Shared { goat: Id, from_buck: Int, from_doe: Int }

pub type Side = buck | doe | both

// A goat with a parent that no chart records, which is assumed to be related to nobody.
pub data Gap { goat: Id, no_father: Bool, no_mother: Bool, side: Side, distance: Int }

// Both lists have the nearest goats first, since those matter most.
pub data Assessment {
  buck: Id,
  doe: Id,
  coefficient: Fraction,
  shared: List<Shared>,
  gaps: List<Gap>,
}

pub data BadPair { message: Text }

// A goat that the charts give the other role is probably a mistyped tag, so it's refused.
fn find_partner(goats: Herd, tag: Str, role: Role) -> Id {
  id = goats.pedigree.find(tag) else fail BadPair { message: "no chart has the tag {tag}" }
  if goats.records.links.first_where(link => link.parent == tag and link.role != role)
      is some(link) {
    fail BadPair {
      message: "{tag} is a {link.role} at {link.place}, so it can't be the {role} of these kids; "
        + "give the buck first, and then the doe",
    }
  }

  id
}

pub fn assess_tags(goats: Herd, buck: Str, doe: Str) -> Assessment {
  claim if succeeds {
    goats.pedigree.goats.get(result.buck)?.tag == buck
      and goats.pedigree.goats.get(result.doe)?.tag == doe
  }

  if buck == doe {
    fail BadPair { message: "{buck} can't be both the buck and the doe" }
  }

  assess(goats.pedigree, find_partner(goats, buck, :father), find_partner(goats, doe, :mother))
}

pub fn assess(family: Pedigree, buck: Id, doe: Id) -> Assessment {
  require buck < family.goats.size, doe < family.goats.size
  claim result.buck == buck and result.doe == doe
  claim is_same(result.coefficient.value(), kinship.kinship(family, buck, doe))
  claim every id in 0..family.goats.size {
    result.shared.any(shared => shared.goat == id)
      == (family.descends_from(buck, id) and family.descends_from(doe, id))
  }

  claim every id in 0..family.goats.size {
    result.gaps.any(gap => gap.goat == id)
      == ((family.descends_from(buck, id) or family.descends_from(doe, id))
        and (family.goats[id].father is none or family.goats[id].mother is none))
  }

  claim every gap in result.gaps { is_accurate(gap, family) }

  of_buck = ancestry.distances(family, buck)
  of_doe = ancestry.distances(family, doe)
  Assessment {
    buck,
    doe,
    coefficient: kinship.inbreeding(family, buck, doe),
    shared: find_shared(of_buck, of_doe),
    gaps: find_gaps(family, of_buck, of_doe),
  }
}

pub spec fn is_accurate(gap: Gap, family: Pedigree) -> Bool {
  gap.goat < family.goats.size
    and gap.no_father == (family.goats[gap.goat].father is none)
    and gap.no_mother == (family.goats[gap.goat].mother is none)
}

fn find_shared(of_buck: Map<Id, Int>, of_doe: Map<Id, Int>) -> List<Shared> {
  claim every id: Id {
    result.any(shared => shared.goat == id) == (of_buck.has(id) and of_doe.has(id))
  }

  var found = List<Shared>()
  for goat, from_buck in of_buck {
    if of_doe.get(goat) is some(from_doe) { found.push(Shared { goat, from_buck, from_doe }) }
  }

  found.sort_by(shared => (shared.from_buck + shared.from_doe, shared.goat))
  found
}

spec fn is_gap(family: Pedigree, of_buck: Map<Id, Int>, of_doe: Map<Id, Int>, id: Id) -> Bool {
  id < family.goats.size
    and (of_buck.has(id) or of_doe.has(id))
    and (family.goats[id].father is none or family.goats[id].mother is none)
}

fn find_gaps(family: Pedigree, of_buck: Map<Id, Int>, of_doe: Map<Id, Int>) -> List<Gap> {
  claim every id in 0..family.goats.size {
    if is_gap(family, of_buck, of_doe, id) { result.any(gap => gap.goat == id) }
  }

  claim every gap in result {
    is_accurate(gap, family) and is_gap(family, of_buck, of_doe, gap.goat)
  }

  var found = List<Gap>()
  for id, goat in family.goats {
    if goat.father is not none and goat.mother is not none { continue }
    (side, distance) = match (of_buck.get(id), of_doe.get(id)) {
      (none, none) => continue
      (some(from_buck), none) => (Side.buck, from_buck)
      (none, some(from_doe)) => (Side.doe, from_doe)
      (some(from_buck), some(from_doe)) => (Side.both, min(from_buck, from_doe))
    }

    found.push(Gap {
      goat: id,
      no_father: goat.father is none,
      no_mother: goat.mother is none,
      side,
      distance,
    })
  }

  found.sort_by(gap => gap.distance)
  found
}
