part of call

proof fn others_are_the_rest(inboxes: Map<Name, Inbox>, speaker: Name) {
  require inboxes.has(speaker)
  claim is_permutation(
    times_in(inboxes.entry_list()),
    inboxes[speaker].times_pressed() + times_of_others(inboxes, speaker),
  )

  entries = inboxes.entry_list()
  if entries.find_where(entry => entry.key == speaker) is some(i) {
    before = entries[..i]
    after = entries[i + 1..]
    prove entries == before + [entries[i]] + after
    filter_all(before, entry => entry.key != speaker)
    filter_all(after, entry => entry.key != speaker)
    prove entries.filter(entry => entry.key != speaker) == before + after
    prove times_of_others(inboxes, speaker) == times_in(before) + times_in(after)
    prove times_in(entries) == times_in(before) + inboxes[speaker].times_pressed() + times_in(after)
  }
}
