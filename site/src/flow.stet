// How dissolved salt travels along the tubes.
import random { Rng }
import ./garden { Garden }
import ./salt { Mote }

// Moves every mote through one opening.
pub fn circulate(edit garden: Garden, edit rng: Rng) {
  if garden.salt.motes.is_empty() { return }
  neighbors = garden.plumbing.neighbors()
  for mote in 0..garden.salt.motes.size {
    garden.carry(mote, next_stop(garden.salt.motes[mote], neighbors, edit rng))
  }
}

// A mote takes either way at a fork, and only turns back at a dead end.
fn next_stop(mote: Mote, neighbors: [List<Size>], edit rng: Rng) -> Size {
  ways = neighbors[mote.at]
  rng.choice(ways.filter(way => way != mote.came_from)) else ways.first() else mote.at
}
