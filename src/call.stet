// The receiving end of a call. Each speaker has their own inbox, and their text comes from that
// alone.
part proofs/call, proofs/taking_turns, proofs/new_lines, proofs/late_words

import ./changes { Note }
import ./inbox { Inbox, is_cut_at, nothing_counts_twice }
import ./keys { Keystroke, Millis, Name }
import ./packets { Packet }
import ./pauses { Timeline }
import ./screen { Piece }
import ./turns { Speech }

pub type Call { inboxes: Map<Name, Inbox> }

pub type Receipt = accepted | unknown_speaker | contradiction

pub fn Call.new(speakers: [Name]) -> Call {
  claim every speaker: Name { result.inboxes.has(speaker) == speakers.has(speaker) }
  claim every _, inbox in result.inboxes { inbox.by_number.is_empty() }

  // The speakers stay in the header's order, which settles ties between turns.
  claim if (every j in 0..speakers.size { not speakers[..j].has(speakers[j]) }) {
    result.inboxes.keys() == speakers
  }

  Call { inboxes: Map.of(speakers, speaker => (speaker, Inbox.new())) }
}

// If one keystroke contradicts an earlier copy, the packet's others are still kept.
pub fn Call.receive(edit self, packet: Packet) -> Receipt {
  claim (result == :unknown_speaker) == not (old @inboxes).has(packet.speaker)
  claim @inboxes.keys() == (old @inboxes).keys()

  // A packet changes nothing of another speaker's.
  claim every other: Name {
    other == packet.speaker or identical(@inboxes.get(other), (old @inboxes).get(other))
  }

  // A copy is as good as a new keystroke, and what had already arrived stays as it was.
  claim if result != :unknown_speaker {
    has_taken_in(
      @inboxes[packet.speaker],
      (old @inboxes)[packet.speaker],
      packet.copies + packet.new,
    )
  }

  edit inbox = @inboxes.get(packet.speaker) else return :unknown_speaker
  var receipt = Receipt.accepted
  spec before = inbox
  carried = packet.copies + packet.new
  for index, keystroke in carried {
    invariant receipt != :unknown_speaker and has_taken_in(inbox, before, carried[..index])

    if not inbox.add(keystroke) { receipt = :contradiction }
  }

  receipt
}

// Leaves the call as it stood at `last`, as though everyone had hung up then. It forgets what came
// later, even damage.
pub fn Call.hang_up_at(edit self, last: Millis) {
  claim @inboxes.keys() == (old @inboxes).keys()
  claim every speaker, after in @inboxes { is_cut_at(after, (old @inboxes)[speaker], last) }
  claim @has_nothing_after(last)

  for _, edit inbox in @inboxes { inbox.hang_up_at(last) }
}

pub fn Call.speeches(self) -> List<Speech> {
  claim result.map(speech => speech.speaker) == @inboxes.keys()
  claim turns.has_each_speaker_once(result)

  // A speaker's text comes from their own keystrokes alone.
  claim every speech in result {
    speech.pieces.map(piece => piece.symbol)
      == screen.left_standing(@inboxes[speech.speaker].events())
  }

  // Each pause runs from one of those keys to the next, and only others' keys can answer it.
  claim every speech in result {
    speech.pieces == pieces_for(@inboxes[speech.speaker], times_of_others(@inboxes, speech.speaker))
  }

  everyone = @timeline()
  @inboxes.map((speaker, inbox) => Speech { speaker, pieces: replay(inbox, everyone) })
}

// What each speaker changed after a reply, in the header's order.
pub fn Call.notes(self) -> List<Note> {
  // A note comes from its own speaker's keystrokes, and only others' keys can make a reply.
  claim every note in result { quotes_its_speaker(note, @inboxes) }
  claim every speaker, inbox in @inboxes {
    changes.hides_nothing(
      result,
      speaker,
      inbox.events(),
      stretches_for(inbox, times_of_others(@inboxes, speaker)),
    )
  }

  everyone = @timeline()
  var notes = List<Note>()
  for speaker, inbox in @inboxes { notes.append(notes_on(speaker, inbox, everyone)) }
  notes
}

// How many keystrokes were left out for being numbered after a hang-up, for each speaker who has
// any.
pub fn Call.after_hang_ups(self) -> List<(Name, Int)> {
  @inboxes.map((speaker, inbox) => (speaker, inbox.count_after_hang_up())).filter(it => it.1 > 0)
}

// When everyone's keys were pressed.
fn Call.timeline(self) -> Timeline {
  claim every speaker, inbox in @inboxes {
    is_permutation(result.times, inbox.times_pressed() + times_of_others(@inboxes, speaker))
  }

  everyone = Timeline(@key_times())
  prove every speaker, inbox in @inboxes {
    is_permutation(everyone.times, inbox.times_pressed() + times_of_others(@inboxes, speaker))
  } by {
    all_keys_are_own_and_others(@inboxes, speaker)
  }

  everyone
}

fn Call.key_times(self) -> List<Millis> {
  claim result == times_in(@inboxes.entry_list())

  var times = List<Millis>()
  for _, inbox in @inboxes { times.append(inbox.key_times()) }
  times
}

// `everyone` has the times of all keys, including those in this inbox.
fn replay(inbox: Inbox, everyone: Timeline) -> List<Piece> {
  claim result.map(piece => piece.symbol) == screen.left_standing(inbox.events())
  claim every others: [Millis] {
    if is_permutation(everyone.times, inbox.times_pressed() + others) {
      result == pieces_for(inbox, others)
    }
  }

  own = Timeline(inbox.key_times())
  events = inbox.events()
  prove every others: [Millis] {
    if is_permutation(everyone.times, inbox.times_pressed() + others) {
      screen.replayed(events, (start, end) => pauses.is_answered(start, end, own, everyone)).pieces
        == pieces_for(inbox, others)
    }
  } by {
    prove is_permutation(everyone.times, own.times + others)
    screen.same_answers(
      events,
      (start, end) => pauses.is_answered(start, end, own, everyone),
      (start, end) => pauses.is_answer(others, start, end),
    )
  }

  screen.replay(events, (start, end) => pauses.is_answered(start, end, own, everyone))
}

fn notes_on(speaker: Name, inbox: Inbox, everyone: Timeline) -> List<Note> {
  claim every note in result { note.speaker == speaker }
  claim every others: [Millis] {
    if is_permutation(everyone.times, inbox.times_pressed() + others) {
      changes.only_quotes(result, inbox.events(), stretches_for(inbox, others))
        and changes.hides_nothing(result, speaker, inbox.events(), stretches_for(inbox, others))
    }
  }

  own = Timeline(inbox.key_times())
  events = inbox.events()
  prove every others: [Millis] {
    if is_permutation(everyone.times, inbox.times_pressed() + others) {
      changes.stretches(events, (start, end) => pauses.has_reply(start, end, own, everyone))
        == stretches_for(inbox, others)
    }
  } by {
    prove is_permutation(everyone.times, own.times + others)
    changes.same_replies(
      events,
      (start, end) => pauses.has_reply(start, end, own, everyone),
      (start, end) => pauses.is_reply(others, start, end),
    )
  }

  changes.find(speaker, events, (start, end) => pauses.has_reply(start, end, own, everyone))
}

// Rule 13 in NOTES.md: there's no later keystroke to show, to erase with or to answer a pause.
pub spec fn Call.has_nothing_after(self, last: Millis) -> Bool {
  every _, inbox in @inboxes {
    every _, keystroke in inbox.by_number { keystroke.at <= last }
  }
}

spec fn stretches_for(inbox: Inbox, others: [Millis]) -> [Int] {
  changes.stretches(inbox.events(), (start, end) => pauses.is_reply(others, start, end))
}

spec fn quotes_its_speaker(note: Note, inboxes: Map<Name, Inbox>) -> Bool {
  inbox = inboxes.get(note.speaker) else return false
  changes.only_quotes(
    [note],
    inbox.events(),
    stretches_for(inbox, times_of_others(inboxes, note.speaker)),
  )
}

spec fn pieces_for(inbox: Inbox, others: [Millis]) -> [Piece] {
  screen.replayed(inbox.events(), (start, end) => pauses.is_answer(others, start, end)).pieces
}

spec fn times_of_others(inboxes: Map<Name, Inbox>, speaker: Name) -> [Millis] {
  times_in(inboxes.entry_list().filter(entry => entry.key != speaker))
}

spec fn times_in(entries: [MapEntry<Name, Inbox>]) -> [Millis] {
  entries.flat_map(entry => entry.value.times_pressed())
}

spec fn has_taken_in(after: Inbox, before: Inbox, carried: [Keystroke]) -> Bool {
  (every keystroke in carried { after.by_number.has(keystroke.number) })
    and (every number, kept in before.by_number { after.by_number.get(number) == kept })
    and every number, kept in after.by_number { before.by_number.has(number) or carried.has(kept) }
}
