// Checks that a decree's echo means what the decree does, so that the myth never misquotes.
import ./decrees { Decree }
import ./grammar
import ./names { is_same_kind }
import ./predicates { sense }
import ./wording
import ./world { World }

pub fn reads_back(world: World, decree: Decree) -> Bool {
  echo = grammar.parse(world, wording.sentence(decree.text())) catch _ { return false }
  has_same_parent = match (echo.parent, decree.parent) {
    (some(first), some(second)) => is_same_kind(first, second)
    (first, second) => first == second
  }

  has_same_parent
    and is_same_kind(echo.subject, decree.subject)
    and echo.description == decree.description
    and echo.spared == decree.spared
    and Set.of(echo.traits.map(sense)) == Set.of(decree.traits.map(sense))
}
