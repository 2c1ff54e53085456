// Assesses a proposed breeding pair.
import ./ancestry
import ./fraction { Fraction }
import ./gaps { Gap }
import ./herd { Herd }
import ./kinship
import ./merge { Id }
import ./pedigree { Pedigree }
import ./ratio { is_same }
import ./records { Link }
import ./row { Role }

// An ancestor of both goats, and how many generations back it is from each. It may be one of the
// pair, if the other descends from it.
pub data Shared { goat: Id, from_buck: Int, from_doe: Int }

// Both lists have the nearest goats first, since those matter most.
pub data Assessment {
  buck: Id,
  doe: Id,
  coefficient: Fraction,
  shared: List<Shared>,
  gaps: List<Gap>,
}

pub spec fn Assessment.is_about(self, family: Pedigree, buck: Str, doe: Str) -> Bool {
  family.goats.get(@buck)?.tag == buck and family.goats.get(@doe)?.tag == doe
}

pub spec fn Assessment.is_right_for(self, family: Pedigree) -> Bool {
  @buck < family.goats.size
    and @doe < family.goats.size
    and is_same(@coefficient.value(), kinship.kinship(family, @buck, @doe))
    and are_the_shared_ancestors(@shared, family, @buck, @doe)
    and gaps.are_the_gaps(@gaps, family, [@buck], [@doe])
}

// Whether the list has each shared ancestor once and nobody else, with the right distances.
pub spec fn are_the_shared_ancestors(list: [Shared], family: Pedigree, buck: Id, doe: Id) -> Bool {
  (every id in 0..family.goats.size {
    list.any(shared => shared.goat == id)
      == (family.descends_from(buck, id) and family.descends_from(doe, id))
  })
    and (every shared in list {
      shared.goat < family.goats.size
        and family.is_distance(buck, shared.goat, shared.from_buck)
        and family.is_distance(doe, shared.goat, shared.from_doe)
    })
    and list.all_distinct(shared => shared.goat)
    and is_nearest_shared_first(list)
}

pub spec fn is_nearest_shared_first(list: [Shared]) -> Bool {
  every i in 1..list.size {
    list[i - 1].from_buck + list[i - 1].from_doe <= list[i].from_buck + list[i].from_doe
  }
}

pub data BadPair { message: Text }

// Whether a goat has this tag, and no chart gives it the other role.
pub spec fn can_be(goats: Herd, tag: Str, role: Role) -> Bool {
  (any goat in goats.pedigree.goats { goat.tag == tag }) and every link in goats.records.links {
    if link.parent == tag { link.role == role }
  }
}

// Returns the first link that gives this tag the other role.
pub fn contradiction(goats: Herd, tag: Str, role: Role) -> Link? {
  goats.records.links.first_where(link => link.parent == tag and link.role != role)
}

// A goat that the charts give the other role is probably a mistyped tag, so it's refused.
fn find_partner(goats: Herd, tag: Str, role: Role) -> Id {
  id = goats.pedigree.find(tag) else fail BadPair { message: "no chart has the tag {tag}" }
  if contradiction(goats, tag, role) is some(link) {
    fail BadPair {
      message: "{tag} is a {link.role} at {link.place}, so it can't be the {role} of these kids; "
        + "give the buck first, and then the doe",
    }
  }

  id
}

pub fn assess_tags(goats: Herd, buck: Str, doe: Str) -> Assessment {
  claim succeeds == (buck != doe and can_be(goats, buck, :father) and can_be(goats, doe, :mother))
  claim if succeeds { result.is_about(goats.pedigree, buck, doe) }
  claim if succeeds {
    result.is_right_for(goats.pedigree) and not result.gaps.is_empty()
  }

  if buck == doe {
    fail BadPair { message: "{buck} can't be both the buck and the doe" }
  }

  assess(goats.pedigree, find_partner(goats, buck, :father), find_partner(goats, doe, :mother))
}

pub fn assess(family: Pedigree, buck: Id, doe: Id) -> Assessment {
  require buck < family.goats.size, doe < family.goats.size
  claim result.buck == buck and result.doe == doe
  claim result.is_right_for(family)

  // Every line of descent ends somewhere, so no result is given without its assumptions.
  claim not result.gaps.is_empty()

  of_buck = ancestry.distances(family, buck)
  of_doe = ancestry.distances(family, doe)
  coefficient = kinship.inbreeding(family, buck, doe)
  shared = find_shared(of_buck, of_doe)
  found = gaps.find(family, of_buck, of_doe, proof_only([buck]), proof_only([doe]))
  prove every id, _ in of_buck { id < family.goats.size } by {
    pedigree.ancestors_are_earlier(family, buck, id)
  }

  proof pedigree.some_ancestor_has_no_father(family, buck)
  Assessment { buck, doe, coefficient, shared, gaps: found }
}

fn find_shared(of_buck: Map<Id, Int>, of_doe: Map<Id, Int>) -> List<Shared> {
  claim every id, _ in of_buck {
    if of_doe.has(id) { result.any(shared => shared.goat == id) }
  }

  claim every shared in result {
    of_buck.get(shared.goat) == shared.from_buck and of_doe.get(shared.goat) == shared.from_doe
  }

  claim result.all_distinct(shared => shared.goat)
  claim is_nearest_shared_first(result)

  var found = List<Shared>()
  for goat, from_buck in of_buck {
    if of_doe.get(goat) is some(from_doe) { found.push(Shared { goat, from_buck, from_doe }) }
  }

  found.sort_by(shared => (shared.from_buck + shared.from_doe, shared.goat))
  found
}
