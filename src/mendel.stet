// How one trait shows, and how it passes from parents to an egg.

pub type Mode = dominant | recessive | blended
