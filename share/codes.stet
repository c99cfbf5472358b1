// A refusal with this code is only a warning. The same call goes through if it quotes the message.
pub const makes_lots_late = "makes_lots_late"
