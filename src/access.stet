// Who may see and do what. Queries and mutations get their rows from these functions, and don't
// test the user themselves.
import server/backend { Staff }
import ./state { Class, State }

pub fn taught_classes(db: State, staff: Staff) -> List<(Text, Class)> {
  db.classes.all_with_key(it => it.instructor, staff.id).to_list()
}
