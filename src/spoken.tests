// Helpers that let tests build a world from sentences.
import ./english { Noun }
import ./family { Kind }
import ./grammar
import ./vocabulary
import ./world { World }

// The sentences are separated by full stops.
pub fn world_of(sentences: Str) -> World {
  var world = World.new()
  for sentence in sentences.split('.') {
    decree = grammar.read_decree(world, vocabulary.words(sentence))
    world = world.after(decree)
  }

  world
}

pub fn kind_named(world: World, name: Str) -> Kind { world.kind(Noun.guess(name)) }
