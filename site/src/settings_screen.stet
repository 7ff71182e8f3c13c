// The mission's settings, and the names of its districts and kinds.
import editing { Draft }
import widgets/dialog
import widgets/toasts
import ../../src/setup { Grouping, Settings }
import ./layout { Field, Shell }

view SettingsScreen() at "/settings" in Shell {
  live names = await Server.setup.names()
  live settings = await Server.setup.current()

  <title>"Settings"</title>
  <header><h1>"Settings"</h1></header>
  <div class="columns">
    <section><h2>"Mission"</h2><SettingsForm settings={@settings}/></section>
    <section><h2>"Districts"</h2><NameList grouping={:district} names={@names.districts}/></section>
    <section><h2>"Kinds of station"</h2><NameList grouping={:kind} names={@names.kinds}/></section>
  </div>
}

view SettingsForm(settings: Settings) {
  var draft = Draft.of(settings)

  <form
    edits={edit @draft}
    key={0}
    on.submit={
      await Server.setup.update(form)
      toasts.show("The settings were saved.", kind: :success)
    }
  >
    <Field label="Mission's name" value={edit @draft.name} required/>
    <Field label="Number that teams call" type="tel" value={edit @draft.phone}/>
    <Field
      label="Minutes before a team counts as silent"
      inputmode="numeric"
      value={edit @draft.silence_minutes}
      required
    />
    <footer><button class="primary">"Save"</button></footer>
  </form>
}

view NameList(grouping: Grouping, names: List<Text>) {
  var renaming: Text? = none

  if names.is_empty() {
    <p class="muted">"These come from the stations that you list."</p>
  }
  <ul class="list">
    for name in names {
      <li>
        <div>{name}</div>
        <button class="ghost small" aria-label="Rename {name}" on.click={@renaming = name}>
          "Rename"
        </button>
      </li>
    }
  </ul>
  if @renaming is some(name) {
    <RenameDialog grouping={grouping} name={name} on.close={@renaming = none}/>
  }
}

view RenameDialog(grouping: Grouping, name: Text, on.close) {
  <dialog.Dialog aria-label="Rename {name}" on.close={on.close()}>
    <h2>"Rename {name}"</h2>
    <form
      on.submit={
        // allow(unchecked-edit): The call has the old name, and is refused if that has changed.
        await Server.setup.rename(grouping, name, form)
        await on.close()
      }
    >
      <Field label="New name" name="new_name" value={name} required autofocus/>
      <label>
        <input type="checkbox" name="may_merge"/>
        "If another {grouping.name} has that name, merge the two"
      </label>
      <footer>
        <button type="button" on.click={on.close()}>"Cancel"</button>
        <button class="primary">"Save name"</button>
      </footer>
    </form>
  </dialog.Dialog>
}
