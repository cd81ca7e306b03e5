// How dissolved salt travels along the tubes.
import random { Rng }
import ./garden { Garden }
import ./salt { Speck }

// Moves every speck through one opening.
pub fn circulate(edit garden: Garden, edit rng: Rng) {
  if garden.salt.specks.is_empty() { return }
  neighbors = garden.plumbing.neighbors()
  for speck in 0..garden.salt.specks.size {
    garden.carry(speck, next_stop(garden.salt.specks[speck], neighbors, edit rng))
  }
}

// A speck takes either way at a fork, and only turns back at a dead end.
fn next_stop(speck: Speck, neighbors: [List<Size>], edit rng: Rng) -> Size {
  ways = neighbors[speck.at]
  rng.choice(ways.filter(way => way != speck.came_from)) else ways.first() else speck.at
}
