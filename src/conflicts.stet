// Finds the places where charts disagree about parentage.
import ./problems { Problem }
import ./records { Link }
import ./row { Role }

// Whether each goat has at most one father and one mother.
pub spec fn parents_agree(links: [Link]) -> Bool {
  every a in links {
    every b in links {
      if a.child == b.child and a.role == b.role { a.parent == b.parent }
    }
  }
}

// Whether no goat is both a father and a mother.
pub spec fn sexes_agree(links: [Link]) -> Bool {
  every a in links {
    every b in links {
      if a.parent == b.parent { a.role == b.role }
    }
  }
}

// Whether the problem is at a link that another one contradicts.
pub spec fn is_real(problem: Problem, links: [Link]) -> Bool {
  any a in links {
    a.place == problem.place and any b in links {
      (a.child == b.child and a.role == b.role and a.parent != b.parent)
        or (a.parent == b.parent and a.role != b.role)
    }
  }
}

// Reports each link that names another parent than the first link for that child and role did.
pub fn different_parents(links: [Link]) -> List<Problem> {
  claim result.is_empty() == parents_agree(links)
  claim every problem in result { is_real(problem, links) }

  var firsts = Map<(Text, Role), Size>(), found = List<Problem>()
  for at, link in links {
    invariant every key, i in firsts { i < at and (links[i].child, links[i].role) == key }
    invariant if found.is_empty() {
      every i in 0..at {
        firsts.get((links[i].child, links[i].role)) is some(j)
          and links[j].parent == links[i].parent
      }
    } else {
      not parents_agree(links)
    }

    first = links[firsts.get_or_insert((link.child, link.role), at)]
    if first.parent != link.parent {
      message = "the {link.role} of {link.child} is {link.parent} here, "
        + "but {first.parent} at {first.place}"
      found.push(Problem { place: link.place, message })
    }
  }

  found
}

// Reports each link that gives a parent another role than its first link did.
pub fn different_sexes(links: [Link]) -> List<Problem> {
  claim result.is_empty() == sexes_agree(links)
  claim every problem in result { is_real(problem, links) }

  var firsts = Map<Text, Size>(), found = List<Problem>()
  for at, link in links {
    invariant every parent, i in firsts { i < at and links[i].parent == parent }
    invariant if found.is_empty() {
      every i in 0..at {
        firsts.get(links[i].parent) is some(j) and links[j].role == links[i].role
      }
    } else {
      not sexes_agree(links)
    }

    first = links[firsts.get_or_insert(link.parent, at)]
    if first.role != link.role {
      message = "{link.parent} is a {link.role} here, but a {first.role} at {first.place}"
      found.push(Problem { place: link.place, message })
    }
  }

  found
}
