// A refusal with this code is only a warning. The same call goes through if it quotes the message.
pub const makes_lots_late = "makes_lots_late"

// This one is a question about lots that joined, changed or left after the doors may have been
// shut, and is answered in the same way. Its value is from when it only asked about joining, and
// stays, since callers know the question by it.
pub const doubtful_lots = "joined_late"
