// A save can succeed and yet do nothing. Once a save's reply has been lost, Stet takes the next
// call with the same arguments for another try at it. If the first was saved, the server only
// repeats the reply that it gave then, even if the operator has since undone what it saved.

// This is for a save that may get such an old reply. That reply settles the earlier try, so a
// second call is a new save.
pub fn save_and_check<E>(save: fn() fails E, is_undone: fn() -> Bool fails E) {
  await save()
  if await is_undone() { await save() }
}
