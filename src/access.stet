// Who may see and do what. An export that takes `Staff` is for the kiln master alone. The others
// get their rows from these functions, and don't test the user themselves.
import server/backend { User }
import ./roles { Role }

pub fn is_master(user: User) -> Bool { user.role >= Role.master.rank() }
