// Draws the seeds of new trays. This is a port, since a page test can't choose what `Random` gives.

pub port Seeds {
  draw() -> u32
}

pub data RandomSeeds {}

pub RandomSeeds is Seeds {
  fn draw(self) -> u32 { u32(Random.below(1 << 32)) }
}
