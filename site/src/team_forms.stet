// The dialogs that add a team, and edit or remove one.
import calls
import editing { Draft }
import router
import widgets/dialog
import ../../src/teams { Details }
import ./layout { Field }

pub view NewTeamDialog(districts: List<Text>, on.close) {
  var draft = Draft<Details>.blank()

  <dialog.Dialog aria-label="New team" on.close={on.close()}>
    <h2>"New team"</h2>
    <form
      edits={edit @draft}
      key={0}
      on.submit={
        _ = await Server.teams.add(form)
        await on.close()
      }
    >
      <TeamFields draft={edit @draft} districts={districts}/>
      <footer>
        <button type="button" on.click={on.close()}>"Cancel"</button>
        <button class="primary">"Add team"</button>
      </footer>
    </form>
  </dialog.Dialog>
}

pub view TeamEditor(id: Text, details: Details, districts: List<Text>, on.close) {
  var draft = Draft.of(details)
  live decision = calls.deciding_on(details)

  fn remove() {
    detail = "Its members will be left without a team."
    if await dialog.confirm(
      "Remove {details.name}?",
      detail: detail,
      accept: "Remove",
      is_destructive: true,
    ) {
      await Server.teams.remove(id, @decision.seen)
      router.replace("/teams")
    }
  }

  <dialog.Dialog aria-label="Edit team" on.close={on.close()}>
    <h2>"Edit team"</h2>
    <form
      edits={edit @draft}
      key={id}
      on.submit={
        await Server.teams.update(id, form)
        await on.close()
      }
    >
      <TeamFields draft={edit @draft} districts={districts}/>
      <p class="muted">"To change who is on it, go to " <a href="/people">"People"</a> "."</p>
      <footer>
        <button type="button" class="ghost danger apart" on.click={await remove()}>
          "Remove team"
        </button>
        <button type="button" on.click={on.close()}>"Cancel"</button>
        <button class="primary">"Save"</button>
      </footer>
    </form>
  </dialog.Dialog>
}

view TeamFields(edit draft: Draft<Details>, districts: List<Text>) {
  <Field label="Name" value={edit @draft.name} required autofocus/>
  <div>
    <label>
      "District"
      <select value={edit @draft.district} required>
        <option value="">"Choose a district"</option>
        for district in districts { <option value={district}>{district}</option> }
      </select>
    </label>
  </div>
  <Field label="Phone, for when they go silent" type="tel" value={edit @draft.phone}/>
}
