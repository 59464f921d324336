// Who may see and do what. An export that anyone signed in may call gets its rows from these
// functions, and doesn't test the user itself. One that's only for directors takes `Staff`.
import server/backend { User }
import ./roles { Role }

pub fn is_director(user: User) -> Bool { user.role >= Role.director.rank() }
