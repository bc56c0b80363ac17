// The rules of reach and precedence, read straight off the decrees by name. It uses neither the
// tree nor the rulings.
import ./decrees { Decree }
import ./english { Noun }
import ./traits { Description, Topic, Trait }
import ./world { creature }

// The decrees in their old positions, where those that are repealed say nothing.
pub fn struck(decrees: [Decree], repealed: Set<Size>) -> List<Decree> {
  var left = copy decrees
  for position in repealed {
    left[position] = Decree { subject: decrees[position].subject }
  }

  left
}

pub fn parent_of(decrees: [Decree], name: Noun) -> Noun {
  parents = decrees.filter(decree => decree.subject == name).filter_map(decree => decree.parent)
  parents.last() else creature
}

// The kind and its ancestors, from the narrowest.
pub fn lineage(decrees: [Decree], name: Noun) -> List<Noun> {
  if name == creature { return [name] }
  [name] + lineage(decrees, parent_of(decrees, name))
}

pub fn fits(decrees: [Decree], name: Noun, description: Description?) -> Bool {
  match description {
    none => true
    some(:build(build)) => (trait_of(decrees, name, :build) else :build(:light)) == :build(build)
    some(:home(place)) => trait_of(decrees, name, :home) == :home(place)
  }
}

pub fn reaches(decrees: [Decree], decree: Decree, name: Noun) -> Bool {
  line = lineage(decrees, name)
  line.has(decree.subject)
    and not decree.spared.any(spared => line.has(spared))
    and fits(decrees, name, decree.description)
}

// The position of the decree that wins on the topic.
pub fn winner(decrees: [Decree], name: Noun, topic: Topic) -> Size? {
  reaching = List
    .filled_by(decrees.size, at => Size(at))
    .filter(
      at => decrees[at].traits.any(trait => trait.topic() == topic)
        and reaches(decrees, decrees[at], name)
    )
  named =
    try lineage(decrees, name).first_where(it => reaching.any(at => decrees[at].subject == it))
  narrowest = reaching.filter(at => decrees[at].subject == named)
  preferred = narrowest.filter(at => not fits(decrees, named, decrees[at].description))
  preferred.last() else narrowest.last()
}

pub fn trait_of(decrees: [Decree], name: Noun, topic: Topic) -> Trait? {
  try decrees[try winner(decrees, name, topic)].traits.last_where(trait => trait.topic() == topic)
}
