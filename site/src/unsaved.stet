// Keeps a form's unsaved ticks while the person is on another screen. Stet puts back each field on
// its own, and misses a tick that was moved or blanked, so it can bring back half a correction.
import json { Json }
import widgets/toasts

// A form that `may_store` its ticks on the device gets them back after a reload too.
pub data Place { name: Text, may_store: Bool }

// `as_left` is none if the form starts from what's saved.
pub data Recalled<T> { as_left: T? = none, is_lost: Bool = false }

data Left<T> { saved: T, shown: T }

Left<T: Json> is Json

var in_memory = Map<Text, Text>()

// The changes are lost if what's saved has changed since, or if the form has to start afresh.
pub fn recall<T: Json + Equal + Copy + Owned>(
  place: Place,
  saved: T,
  is_afresh: Bool = false,
) -> Recalled<T> {
  text = load(place) else return Recalled {}
  left = json.try_decode<Left<T>>(text) else return Recalled { is_lost: true }
  if left.saved == saved and not is_afresh { return Recalled { as_left: left.shown } }

  Recalled { is_lost: left.shown != saved }
}

pub fn tell_lost(form_name: Str) {
  toasts.show("The unsaved changes to {form_name} were lost.", kind: :warning, duration: 0s)
}

pub fn keep<T: Json + Equal + Copy + Owned>(place: Place, saved: T, shown: T) {
  store(place, if shown == saved { none } else { json.encode(Left { saved, shown }) })
}

pub fn forget(place: Place) { store(place, none) }

fn is_on_device(place: Place) -> Bool { place.may_store and not @in_memory.has(place.name) }

fn load(place: Place) -> Text? {
  if is_on_device(place) { Storage.get(:session, place.name) } else { @in_memory.get(place.name) }
}

// Memory comes second, since a change to it stops Stet from restoring other forms after a reload.
fn store(place: Place, text: Text?) {
  if is_on_device(place) and Storage.set(:session, place.name, text) { return }
  if text is some(kept) {
    @in_memory[place.name] = kept
  } else {
    _ = @in_memory.swap_remove(place.name)
  }
}
