// The forms in which a coordinator starts a trial, runs one again, and changes its details.
import editing { Draft }
import icons { Icon }
import router
import ../../src/seeds
import ../../src/trials { Details }
import ./layout { Field, Shell }
import ./saving

view NewTrialScreen() at "/new-trial" in Shell {
  var draft = Draft<Details>.blank()

  <title>"Start a trial"</title>
  <hgroup>
    <h1>"Start a trial"</h1>
    <p>"You'll list the seed next. Nobody else sees the trial until you open it."</p>
  </hgroup>
  <form
    class="card details-form"
    edits={edit @draft}
    key={1}
    on.submit={
      typed = @draft.value()
      id = await Server.trials.start(form)
      await saving.confirm(() => await is_draft(id, typed))
      router.push("/trials/{id}/seed")
    }
  >
    <DetailsFields details={edit @draft}/>
    <footer>
      <button type="button" on.click={router.push("/")}>"Cancel"</button>
      <button class="primary">"Save draft"</button>
    </footer>
  </form>
}

view RepeatTrialScreen(id: Text) at "/trials/{id}/again" in Shell {
  live past = await Server.trials.details_to_repeat(id)
  live listed = await Server.seeds.list(id)
  var draft = Draft<Details>.blank().preset((edit new) => {
    new.title.set(@past.title)
    new.crop.set(@past.crop)
    new.pickup.set(@past.pickup)
    new.instructions.set(@past.instructions)
  })

  <title>"Run it again"</title>
  <hgroup>
    <h1>"Run it again"</h1>
    <p>
      "The new draft gets the same varieties and counts. Their letters are drawn afresh, so label "
      "every packet again. Nobody else sees the trial until you open it."
    </p>
  </hgroup>
  if Set.of(@listed.map(seed => seed.lot.packets)).size > 1 {
    <p class="notice">
      <Icon name={icons.triangle_alert}/>
      "These varieties have unequal counts of packets, which can hint at the name behind a letter. "
      "Equal counts prevent that. You can change them in the draft, before you open it."
    </p>
  }
  <form
    class="card details-form"
    edits={edit @draft}
    key={id}
    on.submit={
      typed = @draft.value()
      new_id = await Server.trials.run_again(id, form)
      await saving.confirm(() => await is_draft(new_id, typed))
      router.push("/trials/{new_id}/seed")
    }
  >
    <DetailsFields details={edit @draft}/>
    <footer>
      <button type="button" on.click={router.push("/trials/{id}")}>"Cancel"</button>
      <button class="primary">"Save draft"</button>
    </footer>
  </form>
}

fn is_draft(id: Text, details: Details?) -> Bool {
  trial = await Server.trials.one(id)
  trial.phase is :draft and trial.details == details
}

view EditTrialScreen(id: Text) at "/trials/{id}/edit" in Shell {
  live details = await Server.trials.details_to_edit(id)
  var draft = Draft.of(@details)

  <title>"Edit details"</title>
  <h1>"Edit details"</h1>
  <form
    class="card details-form"
    edits={edit @draft}
    key={id}
    on.submit={
      typed = @draft.value()
      await Server.trials.change(id, form)
      await saving.confirm(() => (await Server.trials.one(id)).details == typed) catch why {
        form.reset()
        await saving.put_back(typed, it => @draft.set(it))
        fail why
      }
      router.push("/trials/{id}")
    }
  >
    <DetailsFields details={edit @draft}/>
    <footer>
      <button type="button" on.click={router.push("/trials/{id}")}>"Cancel"</button>
      <button class="primary">"Save"</button>
    </footer>
  </form>
}

view DetailsFields(edit details: Draft<Details>) {
  <div class="columns">
    <Field label="Title" placeholder="Long rains sukuma" value={edit @details.title} required/>
    <Field label="Crop" placeholder="Sukuma wiki" value={edit @details.crop} required/>
  </div>
  <Field label="Where and when to collect packets" value={edit @details.pickup} required/>
  <div class="columns">
    <Field label="Last day to join" type="date" value={edit @details.join_by} required/>
    <Field label="Replies due" type="date" value={edit @details.reply_by} required/>
  </div>
  <div>
    <label>"How to grow them" <textarea rows="4" value={edit @details.instructions}/></label>
  </div>
  <p class="muted">"Gardeners read all of this, so don't name any variety here."</p>
}
