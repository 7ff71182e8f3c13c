// The station that a team is at, the one that it has claimed, and the one that's suggested.
import form_state
import icons { Icon }
import locale
import widgets/dialog
import widgets/toasts
import ../../share/mix { Mix, Standing }
import ../../src/field { Briefing, DistrictStation }
import ../../src/moves
import ../../src/reports
import ../../src/stations { Details }
import ../../src/whereabouts { ShownStop }
import ./refusal_dialog { RefusalDialog }
import ./wording { dotted, percent_text }

pub view StopCards(briefing: Briefing, region: Mix?) {
  live suggested = briefing.stations.first_where(it => it.id == briefing.suggested_id)

  if briefing.whereabouts.at is some(stop) {
    <VisitCard key={stop.station_id} briefing={briefing} stop={stop}/>
  }
  if briefing.whereabouts.next is some(stop) {
    <ClaimCard key={stop.station_id} briefing={briefing} stop={stop}/>
  } else if @suggested is some(station) {
    <SuggestionCard key={station.id} briefing={briefing} station={station} region={region}/>
  } else {
    <p class="empty">
      "There's no station left to suggest in {briefing.team.district}. Ask the coordinator where to go next."
    </p>
  }
}

view VisitCard(briefing: Briefing, stop: ShownStop) {
  live team_id = briefing.team_id
  live is_unsafe = briefing.stations.any(it => it.id == stop.station_id and it.is_unsafe)
  var note = ""

  // The page warns of typing that's left in a form when that goes. So the note is moved to the
  // refusal's dialog and not copied, and this keeps it to put back.
  var moved_note: Text? = none

  fn start_refusal() {
    @moved_note = @note
    await form_state.enter("visit", "note", "")
  }

  fn end_refusal(is_sent: Bool) {
    text = @moved_note else return
    @moved_note = none
    if not is_sent { await form_state.enter("visit", "note", text) }
  }

  fn undo() {
    detail = "Nothing is reported, and the visit won't count."
    if await dialog.confirm("Undo this check-in?", detail: detail, accept: "Undo check-in") {
      await Server.moves.undo_check_in(@team_id, stop.station_id)
    }
  }

  <article class="card stop visit">
    <p class="eyebrow">
      <Icon name={icons.map_pin}/>"Checked in at {locale.moment_time(stop.since)}"
    </p>
    <StationHeading station={stop.station}/>
    if @is_unsafe { <UnsafeWarning/> }
    <form
      id="visit"
      on.submit={
        name = copy stop.station.name
        await Server.reports.check_out(@team_id, stop.station_id, form)
        toasts.show("{name} counts as observed.", kind: :success)
      }
    >
      <label>
        "Notes for the coordinator (optional)"
        <textarea name="note" on.input={@note = value}></textarea>
      </label>
      <div class="actions">
        <button class="primary">"Check out"</button>
        <button type="button" on.click={await start_refusal()}>"Couldn't get in"</button>
        <button type="button" class="ghost" on.click={await undo()}>"Wrong station"</button>
      </div>
    </form>
    if @moved_note is some(text) {
      <RefusalDialog
        briefing={briefing}
        station_id={stop.station_id}
        name={stop.station.name}
        is_checked_in={true}
        note={text}
        on.close={await end_refusal(is_sent: value)}
      />
    }
  </article>
}

view ClaimCard(briefing: Briefing, stop: ShownStop) {
  live team_id = briefing.team_id
  live listed = briefing.stations.first_where(it => it.id == stop.station_id)
  var is_refusing = false

  <article class="card stop next">
    <p class="eyebrow"><Icon name={icons.navigation}/>"Claimed as next station"</p>
    <StationHeading station={stop.station}/>
    if @listed is some(station) { <Caution station={station}/> }
    <div class="actions">
      if briefing.whereabouts.at is none {
        <button class="primary" on.click={await Server.moves.check_in(@team_id, stop.station_id)}>
          "Check in"
        </button>
        <button on.click={@is_refusing = true}>"Couldn't get in"</button>
      }
      <button
        class.ghost={briefing.whereabouts.at is none}
        on.click={await Server.moves.release(@team_id, stop.station_id)}
      >
        "Give up the claim"
      </button>
    </div>
    if @is_refusing {
      <RefusalDialog
        briefing={briefing}
        station_id={stop.station_id}
        name={stop.station.name}
        on.close={@is_refusing = false}
      />
    }
  </article>
}

view SuggestionCard(briefing: Briefing, station: DistrictStation, region: Mix?) {
  <article class="card stop suggestion">
    <p class="eyebrow"><Icon name={icons.compass}/>"Suggested next"</p>
    <StationHeading station={station.details}/>
    if region is some(shares) {
      <p class="why">{why(shares, station.details.kind, briefing.is_swayed)}</p>
    }
    <Caution station={station}/>
    <div class="actions">
      <button
        class.primary={briefing.whereabouts.at is none}
        on.click={await Server.moves.claim_next(briefing.team_id, station.id)}
      >
        "Claim this station"
      </button>
    </div>
  </article>
}

fn why(region: Mix, kind: Str, is_swayed: Bool) -> Text {
  if is_swayed {
    return "Counting the visits under way, {kind} stations are the most needed here."
  }

  (tally, total) = (region.tally(kind), region.total)
  share = "{kind} stations are {percent_text(tally.stations, total.stations)} of the region"
  seen = "{percent_text(tally.observed, total.observed)} of those observed"
  match Standing(tally, total) {
    :too_early => "{share}, and no station has been observed yet."
    :unseen => "{share}, but none has been observed."
    :under(_) => "{share}, but only {seen}."
    :even | :over(_) =>
      "{share} and {seen}. They aren't underseen, but this is the best that's left in the district."
  }
}

view StationHeading(station: Details) {
  <hgroup>
    <h2>{station.name}</h2>
    <p>{dotted([copy station.kind, copy station.code, copy station.address])}</p>
  </hgroup>
}

view Caution(station: DistrictStation) {
  if station.is_unsafe {
    <UnsafeWarning/>
  } else if station.progress is :refused {
    <p class="alert warning">"A team couldn't get in here earlier."</p>
  } else if station.progress is :observed {
    <p class="alert">"This station has been observed, so another visit won't add to coverage."</p>
  }
}

view UnsafeWarning() {
  <p class="alert danger" role="alert">
    "This station was reported unsafe. Talk to the coordinator before going on."
  </p>
}
