// Generated families, and slow models of their ancestry that share no code with the program.

// Even goats are bucks and odd ones are does. Each goat's parents come before it.
pub data Model { father: Int?, mother: Int? }

// Numbers that pick a goat's parents from the goats before it, or leave them unknown.
pub data Picks { father: u8, mother: u8 }

// The picks for each goat after the first two. There are up to eight goats, as each one with known
// parents multiplies the model's work by four.
pub type Recipe = List<Picks> where it.size <= 6

pub fn family_from(recipe: Recipe) -> List<Model> {
  var family = List.filled(2, Model { father: none, mother: none })
  for picks in recipe {
    bucks = (family.size + 1) / 2
    does = family.size / 2
    family.push(Model {
      father: if picks.father % 7 == 6 { none } else { 2 * (Int(picks.father) % bucks) },
      mother: if picks.mother % 7 == 6 { none } else { 2 * (Int(picks.mother) % does) + 1 },
    })
  }

  family
}

// Follows one of a goat's two genes back to where it entered the records. Each bit of `tosses` says
// which of a parent's genes was passed on.
fn origin(family: [Model], tosses: Int, goat: Int, gene: Int) -> (Int, Int) {
  parent =
    (if gene == 0 { family[goat].father } else { family[goat].mother }) else return (goat, gene)
  origin(family, tosses, parent, (tosses >> (2 * (goat - 2) + gene)) & 1)
}

// Counts, among all the ways that genes could be inherited, those in which the kid's two genes are
// copies of the same one. That's the spec's own definition of the coefficient.
pub fn chance_of_same_gene(family: [Model], buck: Int, doe: Int) -> (Int, Int) {
  with_kid = family + [Model { father: buck, mother: doe }]
  kid = family.size
  ways = 1 << (2 * (kid - 1))
  var same = 0
  for tosses in 0..ways {
    if origin(with_kid, tosses, kid, 0) == origin(with_kid, tosses, kid, 1) { same += 1 }
  }

  (same / same.gcd(ways), ways / same.gcd(ways))
}

pub fn fraction_text(chance: (Int, Int)) -> Text {
  if chance.0 == 0 { "0" } else { "{chance.0}/{chance.1}" }
}

pub fn steps_back(family: [Model], goat: Int?, ancestor: Int) -> Int? {
  at = try goat
  if at == ancestor { return 0 }
  steps = [family[at].father, family[at].mother].filter_map(
    parent => steps_back(family, parent, ancestor)
  )
  (try steps.min()) + 1
}
