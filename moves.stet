// The changes that a search can make to a set of stops.

import ./request { Score }

// An addition only adds a stop at a site, a drop only removes one, and a swap does both.
pub data Move { added: Size?, removed: Size? }

pub type Kind = addition | drop | swap

// A move that was made, and the score after it.
pub data Step { change: Move, score: Score }
