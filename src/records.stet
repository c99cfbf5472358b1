// The rows that the server saves. A form shows the message that follows each `where`.

pub type UserName = Text
  where not it.is_blank() and it.char_count() <= 100, "Enter a name of up to 100 characters."

// ## Kinds of board

pub type KindName = Text
  where not it.is_blank() and it.char_count() <= 60, "Enter a name of up to 60 characters."

pub type DryingDays = Int where 1 <= it <= 365, "Enter from 1 to 365 days."

// A kind is never deleted, since old lots name it. The kiln master stops offering it instead.
pub data Kind { name: KindName, days: DryingDays, is_offered: Bool = true }

// ## Runs

pub type Bundles = Int where 1 <= it <= 500, "Enter from 1 to 500 bundles."
