// Who may see and do what. Queries and mutations ask here, and don't test the user themselves.
import server/backend { User }
import ./roles

pub fn check_admin(user: User) { roles.check_at_least(user.role, :admin) }
