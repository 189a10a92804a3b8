// The coordinator's list of seed, which is also the key to the letters. Its forms keep no
// typing on the device, which a gardener may borrow.
import calls { Edit }
import editing { Draft }
import icons { Icon }
import extra/data_table
import widgets/dialog
import widgets/toasts
import ../../src/seeds { Lot, Seed }
import ../../src/trials
import ./forecast_view { SeedForecast }
import ./layout { Field, Shell }
import ./letter_views { LetterTag }
import ./saving
import ./trial_header { TrialHeader }

view SeedsScreen(id: Text) at "/trials/{id}/seed" in Shell {
  live trial = await Server.trials.one(id)
  live all = await Server.seeds.list(id)
  live may_change = @trial.phase is not :closed

  <TrialHeader trial={@trial}/>
  if @may_change {
    <p class="notice">
      <Icon name={icons.eye_off}/>
      "Only you can see these names until the trial closes. Put just the letter on each packet."
    </p>
    <AddForm trial_id={id}/>
  }
  <SeedForecast trial={@trial}/>
  <SeedTable trial_id={id} all={@all} may_change={@may_change}/>
  if @may_change and not @all.is_empty() {
    <p>
      <a class="button" href="/trials/{id}/labels"><Icon name={icons.printer}/>"Packet labels"</a>
    </p>
  }
}

view SeedTable(trial_id: Text, all: List<Seed>, may_change: Bool) {
  var edited_letter = ""
  var query = data_table.Query { page_size: 50 }  // One page holds the whole alphabet.
  live columns = [
    data_table.column("lot.name", "Variety", cell_class: "wrap"),
    data_table.column("lot.packets", "Packets"),
    data_table.column("given", "Given out"),
    data_table.column("left", "Left"),
    data_table.actions_column("Actions", width: 170),
  ]
  live table =
    data_table.table(all, seed => seed.letter, @columns, @query, on.query: @query = value)

  <data_table.Table
    table={@table}
    label="Varieties and packets"
    empty="No seed is listed yet. A trial needs at least three varieties."
  >
    view cell(seed, field) {
      match field {
        "lot.name" => <span class="variety">
          <LetterTag letter={seed.letter}/>" {seed.lot.name}"
        </span>
        "actions" => if may_change {
          <SeedButtons trial_id={trial_id} seed={seed} on.open={@edited_letter = seed.letter}/>
        }
        else => "{@table.cell_text(seed, field)}"
      }
    }
  </data_table.Table>
  if all.first_where(seed => seed.letter == @edited_letter) is some(seed) {
    <LotEditor trial_id={trial_id} seed={seed} on.close={@edited_letter = ""}/>
  }
}

view SeedButtons(trial_id: Text, seed: Seed, on.open) {
  live decision = calls.deciding_on(seed.lot)

  action remove() {
    skip if running

    detail = "If you add it again, it may get a different letter."
    if await dialog.confirm(
      "Remove {seed.lot.name}?",
      detail,
      accept: "Remove",
      is_destructive: true,
    ) {
      seen = @decision.seen
      await saving.press(
        () => await Server.seeds.remove(trial_id, seed.letter, seen),
        () => await listed_as(trial_id, seed.letter) != seen.value,
      )
    }
  }

  if seed.given == 0 {
    <button class="ghost small" aria-label="Remove {seed.lot.name}" on.click={remove()}>
      "Remove"
    </button>
  }
  <button class="small" aria-label="Edit {seed.lot.name}" on.click={on.open()}>"Edit"</button>
}

view AddForm(trial_id: Text) {
  var draft = Draft<Lot>.blank()

  fn add(lot: Lot) {
    letter = await saving.add(
      () => await Server.seeds.add(trial_id, lot),
      drawn => await listed_as(trial_id, drawn) == lot,
    )
    toasts.show("Added. Label its packets {letter}.", kind: :success)
  }

  <form
    class="card add-seed"
    data-never-store=""
    edits={edit @draft}
    key={trial_id}
    on.submit={
      await add(form)
      form.reset()
      Window.focus("new-variety")
    }
  >
    <Field
      id="new-variety"
      label="New variety"
      value={edit @draft.name}
      required
      autocomplete="off"
    />
    <Field label="How many packets" inputmode="numeric" value={edit @draft.packets} required/>
    <button class="primary">"Add variety"</button>
  </form>
}

view LotEditor(trial_id: Text, seed: Seed, on.close) {
  var draft = Draft.of(seed.lot)

  fn save(edited: Edit<Lot>) {
    await saving.change(
      typed: @draft.value(),
      save: () => await Server.seeds.change(trial_id, seed.letter, edited),
      fetch: () => await listed_as(trial_id, seed.letter),
    )
    on.close()
  }

  <dialog.Dialog aria-label="Edit variety {seed.letter}" on.close={on.close()}>
    <form
      data-never-store=""
      edits={edit @draft}
      key={seed.letter}
      on.submit={await save(form) catch saving.Unsaved(press) {
        form.reset()
        await press.refuse(typed => @draft.set(typed))
      }}
    >
      <h2>"Edit variety {seed.letter}"</h2>
      <Field label="Name" value={edit @draft.name} required autocomplete="off"/>
      <Field label="Packets in all" inputmode="numeric" value={edit @draft.packets} required/>
      <footer>
        <button type="button" on.click={on.close()}>"Cancel"</button>
        <button class="primary">"Save"</button>
      </footer>
    </form>
  </dialog.Dialog>
}

fn listed_as(trial_id: Text, letter: Str) -> Lot? {
  (await Server.seeds.list(trial_id)).first_where(seed => seed.letter == letter)?.lot
}
