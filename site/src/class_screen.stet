// One of an instructor's classes.
import editing { Draft }
import icons { Icon }
import router
import widgets/dialog
import widgets/menus
import ../../src/classes { ClassDetail }
import ./layout { BackLink, Field, FormButtons, FormDialog, Shell }
import ./roster { Roster }

view ClassScreen(id: Text) at "/classes/{id}" in Shell {
  live detail = await Server.classes.detail(id)

  <title>{@detail.name}</title>
  <BackLink href="/">"Classes"</BackLink>
  <header>
    <h1>{@detail.name}</h1>
    <ClassMenu detail={@detail}/>
  </header>
  <Roster detail={@detail}/>
}

view ClassMenu(detail: ClassDetail) {
  var is_renaming = false

  fn delete() {
    question = "Delete {detail.name}?"
    if await dialog.confirm(question, accept: "Delete class", is_destructive: true) {
      await Server.classes.delete(detail.id)
      router.replace("/")
    }
  }

  <menus.Menu class="icon" aria-label="Class options">
    view label() { <Icon name={icons.ellipsis}/> }
    <menus.MenuItem on.click={@is_renaming = true}>"Rename…"</menus.MenuItem>
    <menus.MenuItem on.click={await delete()}>"Delete…"</menus.MenuItem>
  </menus.Menu>
  if @is_renaming {
    <RenameDialog detail={detail} on.close={@is_renaming = false}/>
  }
}

view RenameDialog(detail: ClassDetail, on.close) {
  var draft = Draft.of(detail.name)

  <FormDialog title="Rename the class" on.close={on.close()}>
    <form
      edits={edit @draft}
      key={detail.id}
      on.submit={
        await Server.classes.rename(detail.id, form)
        on.close()
      }
    >
      <Field label="Class name" value={edit @draft} required autofocus/>
      <FormButtons accept="Save" on.cancel={on.close()}/>
    </form>
  </FormDialog>
}
