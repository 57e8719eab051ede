// The ways that measuring a made-up photograph's stars can go wrong.

// The part of the frame that's behind a roof, a tree or the Moon.
pub type Hidden = nothing | lower_half | all_but_a_quarter | middle

// The default is a perfect picture.
pub data Flaws {
  position_error: F64 = 0.0,   // the standard deviation, in pixels
  magnitude_error: F64 = 0.0,  // the same, in magnitudes
  missed: F64 = 0.0,           // the share of the stars that aren't seen
  false_stars: Size = 0,       // hot pixels and the like, of any brightness
  hidden: Hidden = :nothing,
  horizon: F64 = 1.0,  // All is hidden below this share of the height.
}

// In these two, only the positions are off. The first is about what whole pixels would give.
pub const as_if_rounded = Flaws { position_error: 0.3 }
pub const half_pixel = Flaws { position_error: 0.5 }

// These two have every flaw but a hidden part. README.md's tables call the second "flawed" too.
pub const ordinary = Flaws {
  position_error: 0.6,
  magnitude_error: 0.25,
  missed: 0.1,
  false_stars: 4,
}

pub const flawed = Flaws { ..ordinary, position_error: 1.0 }
