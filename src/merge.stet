// Merges all the places where a tag is drawn into one goat.
import ./conflicts { parents_agree }
import ./records { Link, Mention, has_both_ends }
import ./row { Role }

// A goat's position in the list of merged goats.
pub type Id = Size

pub data Goat { tag: Text, father: Id?, mother: Id? }

pub fn Goat.parent(self, role: Role) -> Id? {
  match role {
    :father => @father
    :mother => @mother
  }
}

pub spec fn has_every_parent(goats: [Goat]) -> Bool {
  every goat in goats {
    every role: Role {
      if goat.parent(role) is some(parent) { parent < goats.size }
    }
  }
}

// Whether there's one goat for each tag that's drawn, and no other goats.
pub spec fn is_one_for_each_tag(goats: [Goat], mentions: [Mention]) -> Bool {
  (every i in 0..goats.size {
    every j in 0..i { goats[i].tag != goats[j].tag }
  })
    and (every mention in mentions {
      any goat in goats { goat.tag == mention.tag }
    })
    and (every goat in goats {
      any mention in mentions { goat.tag == mention.tag }
    })
}

// Whether each link is there in the goats, and each parent of a goat comes from a link.
pub spec fn has_exactly(goats: [Goat], links: [Link]) -> Bool {
  has_every_parent(goats)
    and (every link in links {
      (any goat in goats { goat.tag == link.child }) and every goat in goats {
        if goat.tag == link.child {
          goat.parent(link.role) is some(parent) and goats[parent].tag == link.parent
        }
      }
    })
    and (every goat in goats {
      every role: Role {
        if goat.parent(role) is not none {
          any link in links { link.child == goat.tag and link.role == role }
        }
      }
    })
}

// The goats are in the order in which they're first drawn.
pub fn merge(mentions: [Mention], links: [Link]) -> List<Goat> {
  proved require parents_agree(links), has_both_ends(mentions, links)
  claim is_one_for_each_tag(result, mentions)
  claim has_exactly(result, links)
  claim never panics

  var goats = List<Goat>(), ids = Map<Text, Id>()
  for mention in mentions {
    invariant is_index_of(ids, goats)

    if ids.has(mention.tag) { continue }
    ids[mention.tag] = goats.size
    goats.push(Goat { tag: mention.tag, father: none, mother: none })
  }

  for at, link in links {
    invariant has_exactly(goats, links[..at])

    child = ids.get(link.child) else panic("a link's child is mentioned")
    parent = ids.get(link.parent) else panic("a link's parent is mentioned")
    match link.role {
      :father => goats[child].father = parent
      :mother => goats[child].mother = parent
    }
  }

  goats
}

spec fn is_index_of(ids: Map<Text, Id>, goats: [Goat]) -> Bool {
  (every tag, id in ids { id < goats.size and goats[id].tag == tag })
    and every id in 0..goats.size { ids.get(goats[id].tag) == id }
}
