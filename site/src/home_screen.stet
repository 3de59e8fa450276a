// The first screen, which has a person's classes.
import icons { Icon }
import ../../src/account
import ../../src/classes
import ./layout { Field, FormButtons, FormDialog, Shell }

view HomeScreen() at "/" in Shell {
  live me = await Server.account.me()

  if @me.may_teach { <TaughtClasses/> }
}

view TaughtClasses() {
  live taught = Server.classes.list()
  var is_adding = false

  <header>
    <h1>"Your classes"</h1>
    <button class="primary" on.click={@is_adding = true}>
      <Icon name={icons.plus}/>
      "New class"
    </button>
  </header>
  <ul class="tiles">
    for class in @taught else [] { <li class="card"><h2>{class.name}</h2></li> }
  </ul>
  if @is_adding { <NewClassDialog on.close={@is_adding = false}/> }
}

view NewClassDialog(on.close) {
  <FormDialog title="New class" on.close={on.close()}>
    <form
      on.submit={
        _ = await Server.classes.add(form)
        on.close()
      }
    >
      <Field
        label="Class name"
        name="name"
        placeholder="Year 1, Tuesday nights"
        required
        autofocus
      />
      <FormButtons accept="Create class" on.cancel={on.close()}/>
    </form>
  </FormDialog>
}
