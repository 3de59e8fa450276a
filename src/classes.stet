// An instructor's classes.
import server/backend { Staff, Tx }
import ./access
import ./state { Class, State }

pub type Title = state.Title

pub data ClassSummary { key id: Text, name: Text }

export query list(staff: Staff, db: State) -> List<ClassSummary> {
  access.taught_classes(db, staff).map(((id, class)) => ClassSummary { id, name: class.name })
}

export mutation add(staff: Staff, edit db: State, edit tx: Tx, name: Title) -> Text {
  id = tx.new_id()
  db.classes.insert(id, Class { name, instructor_id: staff.id })
  id
}
