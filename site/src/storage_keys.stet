// The keys in the browser's storage. People have saves under them, so they never change.

pub const draft_key = "draft"
pub const muted_key = "muted"

// This holds both the stars and the film that was last opened.
pub const progress_key = "progress"

// Each try and each of the player's own films has a key of its own, so neither another tab's save
// nor damage to one can cost another.
pub const try_prefix = "try/"
pub const film_prefix = "film/"

pub fn try_key(saved_as: Str) -> Text { "{try_prefix}{saved_as}" }

pub fn film_key(id: Str) -> Text { "{film_prefix}{id}" }
