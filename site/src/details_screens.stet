// The forms in which a coordinator starts a trial, runs one again, and changes its details.
import calls { Edit }
import editing { Draft }
import icons { Icon }
import router
import ../../src/seeds
import ../../src/trials { Details }
import ./layout { Field, Shell }
import ./saving

view NewTrialScreen() at "/new-trial" in Shell {
  <title>"Start a trial"</title>
  <hgroup>
    <h1>"Start a trial"</h1>
    <p>"You'll list the seed next. Nobody else sees the trial until you open it."</p>
  </hgroup>
  <NewDraftForm past={none}/>
}

view RepeatTrialScreen(id: Text) at "/trials/{id}/again" in Shell {
  live details = await Server.trials.details_to_repeat(id)
  live listed = await Server.seeds.list(id)

  <title>"Run it again"</title>
  <hgroup>
    <h1>"Run it again"</h1>
    <p>
      "The new draft gets the same varieties and counts. Their letters are drawn afresh, so label "
      "every packet again. Nobody else sees the trial until you open it."
    </p>
  </hgroup>
  if Set.of(@listed.map(seed => seed.lot.packets)).size > 1 {
    <p class="notice">
      <Icon name={icons.triangle_alert}/>
      "These varieties have unequal counts of packets, which can hint at the name behind a letter. "
      "Equal counts prevent that. You can change them in the draft, before you open it."
    </p>
  }
  <NewDraftForm past={PastTrial { id, details: @details }}/>
}

data PastTrial { id: Text, details: Details }

// With a `past` trial, this runs that one again, and starts from all of its details but the dates.
view NewDraftForm(past: PastTrial?) {
  var draft = Draft<Details>.blank().preset((edit new) => if past?.details is some(details) {
    new.title.set(details.title)
    new.crop.set(details.crop)
    new.pickup.set(details.pickup)
    new.instructions.set(details.instructions)
  })

  fn save(details: Details) {
    id = await saving.add(
      () => match past {
        some(closed) => await Server.trials.run_again(closed.id, details)
        none => await Server.trials.start(details)
      },
      new_id => await is_draft(new_id, details),
    )
    router.push("/trials/{id}/seed")
  }

  fn cancel() {
    if past is some(closed) { router.push("/trials/{closed.id}") } else { router.push("/") }
  }

  <form
    class="card details-form"
    edits={edit @draft}
    key={past?.id else "new"}
    on.submit={await save(form)}
  >
    <DetailsFields details={edit @draft}/>
    <footer>
      <button type="button" on.click={cancel()}>"Cancel"</button>
      <button class="primary">"Save draft"</button>
    </footer>
  </form>
}

fn is_draft(id: Text, details: Details) -> Bool {
  trial = await Server.trials.one(id)
  trial.phase is :draft and trial.details == details
}

view EditTrialScreen(id: Text) at "/trials/{id}/edit" in Shell {
  live details = await Server.trials.details_to_edit(id)
  var draft = Draft.of(@details)

  fn save(edited: Edit<Details>) {
    await saving.change(
      typed: @draft.value(),
      save: () => await Server.trials.change(id, edited),
      fetch: () => (await Server.trials.one(id)).details,
    )
    router.push("/trials/{id}")
  }

  <title>"Edit details"</title>
  <h1>"Edit details"</h1>
  <form
    class="card details-form"
    edits={edit @draft}
    key={id}
    on.submit={await save(form) catch saving.Unsaved(press) {
      form.reset()
      await press.refuse(typed => @draft.set(typed))
    }}
  >
    <DetailsFields details={edit @draft}/>
    <footer>
      <button type="button" on.click={router.push("/trials/{id}")}>"Cancel"</button>
      <button class="primary">"Save"</button>
    </footer>
  </form>
}

view DetailsFields(edit details: Draft<Details>) {
  <div class="columns">
    <Field label="Title" placeholder="Long rains sukuma" value={edit @details.title} required/>
    <Field label="Crop" placeholder="Sukuma wiki" value={edit @details.crop} required/>
  </div>
  <Field label="Where and when to collect packets" value={edit @details.pickup} required/>
  <div class="columns">
    <Field label="Last day to join" type="date" value={edit @details.join_by} required/>
    <Field label="Replies due" type="date" value={edit @details.reply_by} required/>
  </div>
  <div>
    <label>"How to grow them" <textarea rows="4" value={edit @details.instructions}/></label>
  </div>
  <p class="muted">"Gardeners read all of this, so don't name any variety here."</p>
}
