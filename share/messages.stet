// The server says this, and so does a page that has already heard of the change.
pub const lots_have_changed =
  "This run's lots have changed since you looked. Check what's in the kiln, and try again."
