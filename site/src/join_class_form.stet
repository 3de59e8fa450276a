// Where an apprentice enters a class's code.
import widgets/toasts
import ../../src/enrollment

pub view JoinClassForm(is_first: Bool) {
  <section>
    <hgroup>
      <h2>
        if is_first { "Join your class" } else { "Join another class" }
      </h2>
      <p>"Your instructor has the code."</p>
    </hgroup>
    <form
      class="row small-form"
      on.submit={
        name = await Server.enrollment.join(form)
        form.reset()
        toasts.show("You've joined {name}.", kind: :success)
      }
    >
      <div>
        <input
          name="code"
          aria-label="Class code"
          placeholder="ABCD-2345"
          autocomplete="off"
          required
        />
      </div>
      <button class.primary={is_first}>"Join class"</button>
    </form>
  </section>
}
