// Where the treasurer names the project.
import editing { Draft }
import widgets/dialog
import ../../src/project { Project }
import ./layout { Field }

pub view ProjectDialog(named: Project, on.close) {
  var draft = Draft.of(named)

  <dialog.Dialog aria-label="Name the project" on.close={on.close()}>
    <form
      edits={edit @draft}
      key={1}
      on.submit={
        await Server.project.rename(form)
        on.close()
      }
    >
      <h2>"Name the project"</h2>
      <Field label="The project" value={edit @draft.name} required autofocus/>
      <Field label="The union" value={edit @draft.union} required/>
      <footer>
        <button type="button" on.click={on.close()}>"Cancel"</button>
        <button class="primary">"Save"</button>
      </footer>
    </form>
  </dialog.Dialog>
}
