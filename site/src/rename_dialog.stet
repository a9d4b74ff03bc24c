// The dialog in which a director changes someone's name.
import editing { Draft }
import widgets/dialog
import ../../src/people { Person }
import ./layout { Field, FormButtons }

pub view RenameDialog(person: Person, on.close) {
  var draft = Draft.of(person.name)

  <dialog.Dialog aria-label="Change a name" on.close={on.close()}>
    <form
      edits={edit @draft}
      key={person.id}
      on.submit={
        await Server.people.rename(person.id, form)
        on.close()
      }
    >
      <hgroup>
        <h2>"Rename {person.email}"</h2>
        <p>"Their negotiations and earlier notes will show the new name."</p>
      </hgroup>
      <Field label="Name" value={edit @draft} required autofocus autocomplete="off"/>
      <FormButtons accept="Change name" on.cancel={on.close()}/>
    </form>
  </dialog.Dialog>
}
