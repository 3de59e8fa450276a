// An instructor's classes.
import server/backend { Tx, User }
import ./access
import ./state { Class, State }

pub type Title = state.Title

pub data ClassSummary { key id: Text, name: Text }

export query list(user: User, db: State) -> List<ClassSummary> {
  access.taught_classes(db, user).map(((id, class)) => ClassSummary { id, name: class.name })
}

export mutation add(user: User, edit db: State, edit tx: Tx, name: Title) -> Text {
  access.check_may_teach(user)
  id = tx.new_id()
  db.classes.insert(id, Class { name, instructor_id: user.id })
  id
}
