// A class's apprentices, and the code that they join with.
import fields
import icons
import extra/data_table
import widgets/dialog
import ../../src/classes { ClassDetail }
import ./layout { IconButton }

data RosterRow { id: Text, name: Text, passed: Int, attempts: Int }

RosterRow is fields.Fields

pub view Roster(detail: ClassDetail) {
  live rows = detail.apprentices.map(it => RosterRow {
    id: it.id,
    name: it.name,
    passed: it.passed_count,
    attempts: it.attempt_count,
  })

  live columns = [
    data_table.column("name", "Apprentice"),
    data_table.column("passed", "Jobs passed"),
    data_table.column("attempts", "Attempts"),
    data_table.actions_column("Remove"),
  ]
  live table =
    data_table.table(@rows, row => row.id, @columns, default_sort: "name", is_paged: false)

  fn remove(row: RosterRow) {
    if await dialog.confirm(
      "Remove {row.name} from the class?",
      detail: "Their attempts will be left out of your results. They can join again unless you change the code.",
      accept: "Remove",
      is_destructive: true,
    ) {
      await Server.classes.remove_apprentice(detail.id, row.id)
    }
  }

  <section>
    <h2>"Apprentices"</h2>
    <ClassCode id={detail.id} code={detail.code}/>
    <data_table.Table table={@table} label="Apprentices" empty="Nobody has joined yet.">
      view cell(row, field) {
        if field == "actions" {
          <IconButton
            icon={icons.user_minus}
            label="Remove {row.name}"
            on.click={await remove(row)}
          />
        } else if field == "passed" {
          "{row.passed} of {detail.published_count}"
        } else {
          "{@table.cell_text(row, field)}"
        }
      }
    </data_table.Table>
  </section>
}

view ClassCode(id: Text, code: Text) {
  fn change() {
    detail = "The old one will stop working. Those who have joined will stay."
    if await dialog.confirm("Change the class code?", detail: detail, accept: "Change it") {
      await Server.classes.change_code(id)
    }
  }

  <div class="row">
    <span class="class-code">{code}</span>
    <p class="muted">"Apprentices create an account, and then join with this code."</p>
    <button class="ghost small end" on.click={await change()}>"Change code"</button>
  </div>
}
