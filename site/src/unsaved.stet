// Keeps a form's unsaved ticks while the person is on another screen. Stet puts back each field on
// its own, and misses a tick that was moved or blanked, so it can bring back half a correction.
import json { Json }
import router
import widgets/toasts
import ../../src/letters { Letter }
import ../../src/ranking { Question }

// Where a form's ticks are kept, and for how long. The two forms differ only by their slots.
pub type Slot { id: Text, form_name: Text, outlasts_reload: Bool, only_after_back: Bool }

// A gardener's ticks are in the tab's storage, and come back by whichever way the gardener does.
pub fn answer_slot(trial_id: Str, question: Question, choices: [Letter]) -> Slot {
  Slot {
    id: "{question.name} {trial_id} {choices.join("")}",
    form_name: "your answer for {question.name}",
    outlasts_reload: true,
    only_after_back: false,
  }
}

// Nothing of a card is stored on the device, which a gardener may borrow. Only Back brings back its
// changes, since a card that's opened again is taken to show what's saved.
pub fn card_slot(trial_id: Str, number: Int) -> Slot {
  Slot {
    id: "card {trial_id} {number}",
    form_name: "card {number}",
    outlasts_reload: false,
    only_after_back: true,
  }
}

// This draws nothing. It keeps what's `shown`, which is none while the form is untouched, and calls
// `on.restore` with that when the person comes back, or else tells them that it was lost. If the
// form is taken away while it has ticks, they're lost too, and it calls `on.discard`.
pub view Keeper<T: Json + Equal + Copy + Owned>(
  slot: Slot,
  saved: T,
  shown: T?,
  has_form: Bool = true,
  on.restore: T,
  on.discard,
) {
  var recalled = recall(slot, saved)

  task restore {
    if @recalled.is_lost { tell_lost(slot) }
    as_left = @recalled.as_left else return
    await next_draw()  // A draft starts afresh as its form appears.
    await on.restore(as_left)
  }

  task keep {
    run while not restore.running
    restart on saved, shown, has_form

    changed = shown else return forget(slot)
    if has_form and changed != saved {
      return store(slot, json.encode(Left { saved, shown: changed }))
    }

    forget(slot)
    if not has_form {
      if changed != saved { tell_lost(slot) }
      on.discard()
    }
  }
}

pub fn forget(slot: Slot) { store(slot, none) }

// `as_left` is none if the form starts from what's saved.
data Recalled<T> { as_left: T? = none, is_lost: Bool = false }

data Left<T> { saved: T, shown: T }

Left<T: Json> is Json

var in_memory = Map<Text, Text>()

// The changes are lost if what's saved has changed since, or if the form has to start afresh.
fn recall<T: Json + Equal + Copy + Owned>(slot: Slot, saved: T) -> Recalled<T> {
  text = load(slot) else return Recalled {}
  left = json.try_decode<Left<T>>(text) else return Recalled { is_lost: true }
  is_afresh = slot.only_after_back and router.arrival is not :back_forward
  if left.saved == saved and not is_afresh { return Recalled { as_left: left.shown } }

  Recalled { is_lost: left.shown != saved }
}

fn tell_lost(slot: Slot) {
  toasts.show("The unsaved changes to {slot.form_name} were lost.", kind: :warning, duration: 0s)
}

fn is_on_device(slot: Slot) -> Bool { slot.outlasts_reload and not @in_memory.has(slot.id) }

fn load(slot: Slot) -> Text? {
  if is_on_device(slot) { Storage.get(:session, slot.id) } else { @in_memory.get(slot.id) }
}

// Memory comes second, since a change to it stops Stet from restoring other forms after a reload.
fn store(slot: Slot, text: Text?) {
  if is_on_device(slot) and Storage.set(:session, slot.id, text) { return }
  if text is some(kept) { @in_memory[slot.id] = kept } else { _ = @in_memory.swap_remove(slot.id) }
}
