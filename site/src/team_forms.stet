// The dialog that adds a team.
import editing { Draft }
import widgets/dialog
import ../../src/teams { Details }
import ./layout { Field }

pub view NewTeamDialog(districts: List<Text>, on.close) {
  var draft = Draft<Details>.blank()

  <dialog.Dialog aria-label="New team" on.close={on.close()}>
    <h2>"New team"</h2>
    <form
      edits={edit @draft}
      key={0}
      on.submit={
        _ = await Server.teams.add(form)
        await on.close()
      }
    >
      <TeamFields draft={edit @draft} districts={districts}/>
      <footer>
        <button type="button" on.click={on.close()}>"Cancel"</button>
        <button class="primary">"Add team"</button>
      </footer>
    </form>
  </dialog.Dialog>
}

view TeamFields(edit draft: Draft<Details>, districts: List<Text>) {
  <Field label="Name" value={edit @draft.name} required autofocus/>
  <div>
    <label>
      "District"
      <select value={edit @draft.district} required>
        <option value="">"Choose a district"</option>
        for district in districts { <option value={district}>{district}</option> }
      </select>
    </label>
  </div>
  <Field label="Phone, for when they go silent" type="tel" value={edit @draft.phone}/>
}
