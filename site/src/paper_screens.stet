// Where a coordinator looks after households that have no account. These forms keep no typing on
// the device, which a gardener may borrow.
import calls { Edit }
import editing { Draft }
import icons { Icon }
import router
import widgets/toasts
import ../../src/households
import ../../src/paper { Enrolment }
import ../../src/trials
import ./household_buttons { HandoverButton }
import ./layout { Field, Shell }
import ./letter_views { Packet }
import ./progress_views { ProgressBadge }
import ./saving
import ./trial_header { TrialHeader }

view PaperScreen(id: Text) at "/trials/{id}/paper" in Shell {
  live trial = await Server.trials.one(id)
  live growers = await Server.households.list(id)
  live on_paper = @growers.filter(it => it.card is not none)

  <TrialHeader trial={@trial}/>
  <p>
    "A household with no email address or smartphone can take part with a card. "
    <a href="/trials/{id}/households?paper=true">
      "This trial has {@on_paper.size.with_noun("paper household", "paper households")}."
    </a>
  </p>
  <div class="paper">
    match @trial.phase {
      :draft => <p class="empty">"You can enrol them once the trial opens."</p>
      :joining => <EnrolForm trial_id={id}/>
      :paused | :growing => <p class="empty">"Sign-ups have ended, so no more can be enrolled."</p>
      :closed => <div class="card stack">
        <h2>"Slips"</h2>
        <p>"A slip tells a household the names of its three, and how they did."</p>
        <PrintLink href="/trials/{id}/paper/slips" label="Slips for all who collected"/>
      </div>
    }
    if @trial.phase is not :draft | :closed {
      <div class="card stack">
        <h2>"Cards"</h2>
        <a class="button" href="/trials/{id}/paper/type-in">"Type in cards"</a>
        <PrintLink href="/trials/{id}/paper/cards" label="Cards of all who owe an answer"/>
        <PrintLink href="/trials/{id}/paper/blank" label="A blank card"/>
      </div>
    }
  </div>
}

view PrintLink(label: Str, ...a) {<a class="button" ...><Icon name={icons.printer}/>{label}</a>}

view EnrolForm(trial_id: Text) {
  var draft = Draft<Enrolment>.blank()

  fn enrol(details: Enrolment) -> Int {
    await saving.add(
      () => await Server.paper.enrol(trial_id, details),
      number => (await Server.paper.one(trial_id, number)).details == details,
    )
  }

  <form
    class="card"
    data-never-store=""
    edits={edit @draft}
    key={trial_id}
    on.submit={
      number = await enrol(form)
      form.reset()  // so that a press while the next screen loads can't enrol them again
      router.push("/trials/{trial_id}/paper/{number}")
    }
  >
    <h2>"Enrol a paper household"</h2>
    <EnrolmentFields details={edit @draft}/>
    <button class="primary">"Enrol"</button>
  </form>
}

view EnrolmentFields(edit details: Draft<Enrolment>) {
  <Field label="Name" value={edit @details.name} required autocomplete="off"/>
  <Field label="Neighbourhood" value={edit @details.area} required/>
  <Field label="Phone (optional)" type="tel" value={edit @details.phone} autocomplete="off"/>
}

view PaperHouseholdScreen(id: Text, number: Int) at "/trials/{id}/paper/{number}" in Shell {
  live trial = await Server.trials.one(id)
  live enrolled = await Server.paper.one(id, number)
  live grower = @enrolled.grower
  live is_open = @trial.phase is not :closed

  <TrialHeader trial={@trial}/>
  <div class="paper">
    <div class="card stack">
      <div class="row">
        <h2>"Card {number}: {@grower.name}"</h2>
        <span class="end"><ProgressBadge progress={@grower.progress}/></span>
      </div>
      <ul class="packets">
        for letter in @grower.place.letters key letter { <Packet letter={letter} caption=""/> }
      </ul>
      if @is_open {
        <div class="row handover"><HandoverButton trial_id={id} grower={@grower}/></div>
      }
      <div class="row">
        if @is_open {
          <PrintLink href="/trials/{id}/paper/cards?number={number}" label="Their card"/>
        }
        if @grower.progress is not :to_collect {
          if @is_open {
            <a class="button" href="/trials/{id}/paper/type-in/{number}">"Type in this card"</a>
          } else {
            <PrintLink href="/trials/{id}/paper/slips?number={number}" label="Their slip"/>
          }
        }
        if @trial.phase is :joining {
          <a class="button" href="/trials/{id}/paper">"Enrol another"</a>
        }
      </div>
    </div>
    if @is_open {
      <CorrectionForm trial_id={id} number={number} details={@enrolled.details}/>
    }
  </div>
}

view CorrectionForm(trial_id: Text, number: Int, details: Enrolment) {
  var draft = Draft.of(details)

  fn save(edited: Edit<Enrolment>) {
    await saving.change(
      typed: @draft.value(),
      save: () => await Server.paper.correct(trial_id, number, edited),
      fetch: () => (await Server.paper.one(trial_id, number)).details,
    )
    toasts.show("The details are saved.", kind: :success)
  }

  <form
    class="card"
    data-never-store=""
    edits={edit @draft}
    key={number}
    on.submit={await save(form) catch saving.Unsaved(press) {
      form.reset()
      await press.refuse(typed => @draft.set(typed))
    }}
  >
    <h2>"Details"</h2>
    <EnrolmentFields details={edit @draft}/>
    <button>"Save details"</button>
  </form>
}
