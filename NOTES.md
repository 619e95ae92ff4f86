# Notes

## Rules that must always hold
1. Nothing that I typed once appears twice in the turns, however many copies of it arrive, and in
   whatever order. Notes are quotations, and may repeat it.
2. If any copy of a keystroke arrives, the transcript reads as though it was never lost.
3. Where typing is truly lost I see a mark, and where nothing is lost I see none.
4. No backspace removes a mark, or the words before it.
5. One speaker's erasures never touch another's words.
6. The turns have all that each speaker left standing, once, in their order and under their name,
   wherever they're cut.
7. When we take turns of two keys or more, a second or more apart, and nothing is erased or lost, what
   each of us says is printed after what it answers and before what follows.
8. A line that I begin after Enter never starts above a turn that had already begun, whatever false
   starts I erased, so long as I left my earlier words alone.
9. Nothing numbered after my hang-up changes the transcript, if its packet is otherwise sound.
10. With `--changes`, words that had a reply never vanish unseen. They're still in their speaker's
    turns, or on a Was line under that speaker's name.
11. A note quotes only what its own speaker's text really said.
12. With `--changes`, the turns keep the same words, and a call with no notes prints just as it does
    without the option.
13. With `--until`, nothing typed after that time is shown, or erases anything. The other rules hold
    for the call as it stood then.
14. If typing was lost right between two of my turns, both show the mark.
15. Where a turn could already come in, what I erased before a long pause never makes my later words a
    correction.

## Other rules
These add to SPEC.md and README.md, and use README.md's terms.

### Backspaces
- A backspace erases one character as a person sees it, such as a whole emoji. An accent or a skin tone
  that was sent as a key of its own takes a backspace of its own.
- A backspace can go back past Enter into the speaker's earlier turns.
- A backspace that reaches a mark does nothing, since nobody can tell how much text it was aimed at. So
  the words before the mark stay, even if the speaker did erase them, and so does an Enter's place.

### Pauses, turns and corrections
- A pause runs across lost keys, from one that arrived to the next, and there's none before the first.
  Someone else's key just before or after it has no bearing on whether it's answered.
- A pause is between words if it's next to a blank, or follows a mark, a full stop (even the one in
  "2.5"), a question mark or an exclamation mark.
- A mark is something to read, so it can be the start of a line. A space after a mark isn't.
- A turn begins with the first thing to read that was left standing, so if a whole turn was erased,
  what's typed next has its own time. If a speaker's clock goes back, their turn is never given an
  earlier time than their last.
- A correction runs on to the next place where a turn can come in, even if it began after an answered
  pause. A pause between erasing and typing again can be such a place.
- If a backspace ends a long pause, what it erases counts as erased since the pause.

### Marks
- A turn repeats a mark that's just before it or just after it in its speaker's text, whether a note or
  someone else's turn came in there. So a mark just before an Enter that was then erased is repeated,
  unless a space is typed first. At a turn's end, the repeat comes straight after the text, even if that
  ends with another mark, and doesn't count as the start of a line.
- A speaker of whom nothing arrived has one mark, at 0:00.
- A speaker can type "[text lost]" too. Only real loss is listed at the end of the transcript.

### `--changes`
- A note's quotes start at the beginning of the line that the erasing went furthest back into. Erasing
  an Enter goes back into the line that it ended. If the speaker's text ended further along that line at
  an earlier reply, and nothing before that place has been erased since, they start at the last such
  place, even inside a word.
- Was runs to the end of the text as it stood at the reply. Now is the text as it stands when the next
  reply's pause begins, or the typing ends, cut to as many lines as Was has. Blank lines don't count.
  There's no note if Was has no lines, or reads the same as Now once each line is trimmed.
- A mark for keys lost in a pause wasn't standing when the pause began. A missing hang-up's mark is
  part of the text when the typing ends.
- A note has the time of the first backspace that erased any text that had the reply, Enters included,
  but never an earlier one than its speaker's last note.
- A note can cut its own speaker's turn. Notes that tie are in their speakers' listed order.

### `--until`
- A speaker's first keystroke that's too late, even a hang-up, becomes a hang-up at the last millisecond
  that counts. So keystrokes lost just before it have a mark with that time, and later losses have none.
  A speaker with no such keystroke keeps any missing hang-up's mark.

### Reading and printing
- Names are compared exactly, so "Ann" and "ann" are two speakers.
- Control characters, including tabs and marks that change the text's direction, can't be typed.
- A packet that can't be read counts as lost. It's reported, and so is one whose numbers don't count up,
  whose speaker isn't in the header, or that contradicts a copy earlier in the file.
- Keystrokes after a hang-up are reported once for each speaker, with a count and no line number.
- A saved call repeats keystrokes as real-time text does (RFC 4103), but it isn't RTP.
- The transcript doesn't wrap lines.
