// What the claims in call.stet, and the proofs of its rules, have in common.
part of call

spec fn is_all_blank(text: [screen.Symbol], from: Int, to: Int) -> Bool {
  every i, symbol in text {
    if from <= i < to { screen.is_blank(symbol) }
  }
}

proof fn all_keys_are_own_and_others(inboxes: Map<Name, Inbox>, speaker: Name) {
  require inboxes.has(speaker)
  claim is_permutation(
    times_in(inboxes.entry_list()),
    inboxes[speaker].times_pressed() + times_of_others(inboxes, speaker),
  )

  entries = inboxes.entry_list()
  if entries.find_where(entry => entry.key == speaker) is some(i) {
    before = entries[..i]
    after = entries[i + 1..]
    prove entries == before + [entries[i]] + after
    prove entries.filter(entry => entry.key != speaker) == before + after
  }
}
