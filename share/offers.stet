// How the page joins two of the server's answers, to tell a reader that they may reopen. It's here
// so that proofs can be about the very code that the page runs.

// The grounds for a card's Reopen button, or none if it has no button.
pub fn offer<Grounds: Copy + Owned>(
  id: Int,
  grounds: Grounds?,
  mine_to_reopen: Set<Int>,
) -> Grounds? {
  if mine_to_reopen.has(id) { copy grounds } else { none }
}
