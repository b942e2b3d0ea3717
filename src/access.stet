// Who may see and do what. Queries and mutations get their rows from these functions, and don't
// test the user themselves. An export that takes `Staff` is for caretakers and managers alone.
import server/backend { User }
import ./roles { Role }

pub fn is_caretaker(user: User) -> Bool { user.role >= Role.caretaker.rank() }
pub fn is_manager(user: User) -> Bool { user.role >= Role.manager.rank() }
