// The reasons that an apprentice's answers have earned between them.
import ../share/marking
import ../share/procedure { Procedure, Reason }

// Each is listed once, and they're sorted, since the procedure's order would be a hint. This is
// much quicker than reviewing each answer.
pub fn reasons(procedure: Procedure, answers: [List<Text>]) -> List<Reason> {
  has_passed = answers.any(answer => marking.passes(procedure, answer))
  of_requirements = procedure.requirements
    .filter(it => has_passed or answers.any(answer => marking.breaks(answer, it)))
    .map(it => it.reason)
  of_false_steps = procedure.false_steps
    .filter(it => has_passed or answers.any(answer => answer.has(it.id)))
    .map(it => it.reason)
  of_steps = procedure.steps
    .filter(
      it => has_passed or answers.any(answer => marking.stops_short_of(procedure, answer, it))
    )
    .filter_map(it => it.reason)

  var earned = (of_requirements + of_false_steps + of_steps).sorted()
  earned.dedup()
  earned
}
