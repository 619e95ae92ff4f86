# Notes

## Open questions
- **Does it have to read calls that other software saved?** SPEC.md names no format, so a call is a
  text file of this program's own. It repeats keystrokes as real-time text does (RFC 4103), but it
  isn't RTP. RTP numbers packets, some of which are empty, so it can only say that text *may* be
  lost. Numbering each keystroke tells what was *truly* lost.
- **What should a backspace do when it reaches a mark?** It was aimed at text that never arrived, and
  nobody can tell how much of that there was. So it does nothing, and the words before the mark stay,
  even if the speaker did erase them.

## Rules that must always hold
1. Nothing that I typed once appears twice, however many copies of it arrive, and in whatever order.
2. If any copy of a keystroke arrives, the transcript reads as though it was never lost.
3. Where typing is truly lost I see a mark, and where nothing is lost I see none.
4. No backspace removes a mark, or the words before it.
5. One speaker's erasures never touch another's words.
6. The transcript has all that each speaker left standing, in their order and under their name.
