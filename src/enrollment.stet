// The classes that an apprentice is in.
import server/backend { Tx, User }
import ./access
import ./account
import ./codes
import ./state { Enrollment, State }

pub data JoinedClass { key id: Text, name: Text, instructor: Text }

export query classes(user: User, db: State) -> List<JoinedClass> {
  access.joined_classes(db, user).map(((id, class)) => JoinedClass {
    id,
    name: class.name,
    instructor: account.name_of(db, class.instructor_id),
  })
}

// Returns the class's name. Joining a second time changes nothing.
export mutation join(user: User, edit db: State, edit tx: Tx, code: Text) -> Text {
  (class_id, class) = access.class_to_join(db, user, codes.as_saved(code))
  key = (class_id, user.id)
  if not db.enrollments.has(key) { db.enrollments.insert(key, Enrollment { joined: tx.now }) }
  class.name
}
