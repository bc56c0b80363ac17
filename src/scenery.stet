// What is seen when a decree first names a place.
import ./nature { Place }

pub table arrival(place: Place) -> Str {
  :sky       => "The sky lifts off the dust, with gnats in it."
  :sea       => "The sea pours in, green with plankton and seaweed."
  :trees     => "Trees shoulder up, hung with leaves, fruit, nuts, nectar and grubs."
  :ice       => "The ice creaks into place. It is bitterly cold, and there is a little moss."
  :plains    => "The plains unroll: grass, seeds, termites, and leaves a long way up."
  :river     => "A river finds its way downhill, all gnats and moss."
  :desert    => "Some dust is left as it was, heated, and called the desert. It has seeds and termites."
  :mountains => "The mountains buckle upward, cold and steep, with grass and moss in the cracks."
  :caves     => "Caves open underfoot. It is very dark, and there are grubs."
  :deep      => "The deep sinks out of the light, and plankton and grubs sink with it."
}
