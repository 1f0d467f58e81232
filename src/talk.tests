// Carries out a guest's line, for tests that use a hall with no network.
pub fn say(edit hall: Hall, guest: GuestId, line: Str) {
  var tx = Tx.for_test()
  answer(edit hall, edit tx, guest, line)
}
