// When a reply is lost, Stet takes the same press again for another try at the first, and gives it
// the first reply. That saves it only once, but is wrong if the first has since been undone. So
// each save that can be undone comes through here, with a way to ask the server whether its result
// is there. That's only asked of a press that Stet says it took for an earlier one.
import calls { CallError }
import notices
import widgets/toasts

const not_saved = "This wasn't saved. It was taken for your earlier try, which has since been "
  + "undone or changed. Press again to save it."

// Stet sends a save again if it has had no reply for this long.
const resend_after = 2s

// For a button. Stet may have just stopped it because the record changed, so this spares the person
// a second refusal. But once a press has been resent, it may be the very one that was undone.
pub fn press(save: fn() fails CallError, is_there: fn() -> Bool fails CallError) {
  pressed_at = Clock.monotonic()
  await save()
  if await settle_notice(is_there) is :stands { return }
  if Clock.monotonic() - pressed_at >= resend_after { fail calls.invalid(not_saved) }
  await save()
}

// For a form that adds something. It returns the mutation's reply, which `is_there` is given too,
// and fails if the press saved nothing.
pub fn add<Reply>(
  save: fn() -> Reply fails CallError,
  is_there: fn(Reply) -> Bool fails CallError,
) -> Reply {
  reply = await save()
  await confirm(() => await is_there(reply))
  reply
}

// For a form that edits a saved value, which `fetch` gets afresh. If the press saved nothing, this
// fails with an Unsaved, so whatever says that it's saved goes after this call, in the same
// function.
pub fn change<T: Equal + Copy + Owned>(
  typed: T?,
  save: fn() fails CallError,
  fetch: fn() -> T? fails CallError,
) {
  await save()
  await confirm(() => await fetch() == typed) catch why { fail Unsaved { typed, why } }
}

// The form has taken the first reply for what's saved, and Stet lets only its own handler reset it.
// So that handler catches this, calls `form.reset()`, and ends with `refuse`.
pub type Unsaved<T> { typed: T?, why: CallError }

// Puts back what was typed, for the next press to save, and then fails with the reason.
pub fn Unsaved.refuse<T: Copy>(self, put_back: fn(T)) {
  await next_draw()
  if @typed is some(value) { put_back(value) }
  fail @why
}

fn confirm(is_there: fn() -> Bool fails CallError) {
  if await settle_notice(is_there) is :undone { fail calls.invalid(not_saved) }
}

type Outcome = stands | undone

// Takes down Stet's notice that a press was saved only once, if there is one, and shows it again as
// a toast if the server bears it out.
fn settle_notice(is_there: fn() -> Bool fails CallError) -> Outcome {
  notice = notices.all.last_where(it => it.kind is :saved) else return :stands
  notice.choose(:dismiss)
  if not await find_out(is_there) { return :undone }
  toasts.show(notice.text)
  :stands
}

// This waits out an outage, since the next press would be a new save and could make a second draft.
fn find_out(is_there: fn() -> Bool fails CallError) -> Bool {
  loop {
    return await is_there() catch error {
      if error.kind is :not_found | :invalid | :forbidden { return false }
      if error.kind is not :unreachable | :signed_out { fail error }
      await sleep(2s)
      continue
    }
  }
}
