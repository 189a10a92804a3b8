// When a reply is lost, Stet takes the same press again for another try at the first, and gives it
// the first reply. That saves it only once, but is wrong if the first has since been undone. So
// each save that can be undone comes through here, with a way to ask the server whether its result
// is there. That's only asked of a press that Stet says it took for an earlier one.
import calls { CallError }
import notices
import widgets/toasts

const not_saved = "This wasn't saved. It was taken for your earlier try, which has since been "
  + "undone or changed. Press again to save it."

// Stet sends a save again if it has had no reply for this long.
const resend_after = 2s

// For a form, just after its mutation. It fails if the press saved nothing.
pub fn confirm(is_there: fn() -> Bool fails CallError) {
  if await was_undone(is_there) { fail calls.invalid(not_saved) }
}

// A form that edits a saved value has taken the first reply for that value. So if `confirm` fails,
// reset the form, and then put back what was typed with this, for the next press to save.
pub fn put_back<T>(typed: T?, set: fn(T)) {
  await next_draw()
  if typed is some(value) { set(value) }
}

// For a button. Stet may have just stopped it because the record changed, so this spares the person
// a second refusal. But once a press has been resent, it may be the very one that was undone.
pub fn press(save: fn() fails CallError, is_there: fn() -> Bool fails CallError) {
  pressed_at = Clock.monotonic()
  await save()
  if not await was_undone(is_there) { return }
  if Clock.monotonic() - pressed_at >= resend_after { fail calls.invalid(not_saved) }
  await save()
}

// Stet's notice that the press was saved is held back until that's known to be true.
fn was_undone(is_there: fn() -> Bool fails CallError) -> Bool {
  notice = notices.all.last_where(it => it.kind is :saved) else return false
  notice.choose(:dismiss)
  if not await find_out(is_there) { return true }
  toasts.show(notice.text)
  false
}

// This waits out an outage, since the next press would be a new save and could make a second draft.
fn find_out(is_there: fn() -> Bool fails CallError) -> Bool {
  loop {
    return await is_there() catch error {
      if error.kind is :not_found | :invalid | :forbidden { return false }
      if error.kind is not :unreachable | :signed_out { fail error }
      await sleep(2s)
      continue
    }
  }
}
