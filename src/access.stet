// Who may see and do what. Queries and mutations get their rows from these functions, and don't
// test the user themselves.
import calls
import server/backend { User }
import ./roles { Role }
import ./state { Class, State }

pub fn may_teach(user: User) -> Bool { user.role >= Role.instructor.rank() }

pub fn check_may_teach(user: User) {
  if not may_teach(user) { fail calls.forbidden("Only an instructor can do that.") }
}

pub fn taught_classes(db: State, user: User) -> List<(Text, Class)> {
  check_may_teach(user)
  db.classes.all_with_key(it => it.instructor, user.id).to_list()
}
