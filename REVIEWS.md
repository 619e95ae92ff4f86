# Reviews

## 2027-01-07, at 6f66432: no bug found

### What I tried, on the built program
- 6,000 random calls of two or three speakers, with erasing, ties, and lost, repeated and shuffled
  packets, with and without each option. The turns had just what was left standing, and no letter that
  had a reply vanished with `--changes`. `--until` matched the same call cut by hand, and, where nothing
  was lost, the encoding of just the early typing.
- The same calls with bytes damaged. Nothing panicked, and `--until` changed no report or exit code.
- A call cut short at every byte. It was refused, or came out whole, or had a mark.
- 30 spellings of a time, misplaced and repeated options, a link, a folder, a full disk, a doubled file,
  and each command's output as the wrong input.
- CRLF, a byte-order mark, flags, joined emoji, Hindi, Persian, and text that looks like a heading or a mark.
- 3 million keys in one packet (3 s), a damaged line of 256 MB, and brackets nested a million deep.

### Gaps for the owner to decide
Each follows README.md or NOTES.md, so none is counted as a bug, but each could hurt. The worst is first.
In the inputs, ` / ` separates lines of timed typing.

1. **A lost question's mark comes after its answer.** Encode `0-2 Ann: Tea?\n / 5-8 Ann: Taken your
   tablets?\n / 10-11 Edith: Yes\n / 15-16 Ann: Good\n`, and drop Ann's packets sent from 4 to 10 s. It
   reads "Tea?", "Yes", "[text lost]Good", so Edith seems to have said yes to tea, with nothing missing
   in between. Should a mark go before a reply that the lost text may have preceded?
2. **`--until` can name someone who only joined later.** Encode `0-3 Edith: Two tablets\n / 300-305
   Solicitor: About your will\n`, and drop the solicitor's first three packets. `--until 0:08` prints a
   turn headed `Solicitor (0:08)` with a mark, and lists them as missing a keystroke. With no loss, the
   name isn't there. So NOTES.md's open question is also about privacy: the nurse learns who came next.
3. **`--until` shows what was taken back.** `0-3 Edith: Tablets at 8\n / 5-8 Edith: I hate the nurse`,
   erased at 9 to 11 s, is printed by `--until 0:08`, and is nowhere in the whole transcript. The ticket
   asks for this, and only README.md warns of it.
4. **A quick reply can seem to agree to other words, even with `--changes`.** `0-1 Ann: Take 1 /
   1.5-2.5 Edith: Yes\n / 5 Ann: 0` reads "Take 10", "Yes", with no note, since nothing was erased.
   `0-2 Ann: Come on Monday? / 2.5-3 Edith: Yes\n / 3.5-5 Ann: \b\b\b\b\b\b\bFriday?` reads "Come on
   Friday?", "Yes", with no note, since Ann paused for less than 2 seconds.
5. **One damaged time ends a speaker's part early, with no mark.** Encode `0-6 Ann: Take 2 tablets, but
   not today\n`, and change the first `"at":2896` to `"at":92896`. `--until 0:08` prints "Take 2 tablets",
   though the whole transcript is still right. It exits with 1, or with 0 if the call has no copies.
6. **One damaged copy beats two good ones.** In `0-1 Ann: Take 2`, change the first `"key":"2"` to "7".
   It prints "Take 7" and exits with 1, but the transcript that's kept has no sign of doubt.
7. **A note's quote can leave out a "not".** `0-1 Ann: Do not\s / 2 Edith: ? / 4-7 Ann: take the red
   ones\n`, then a reply and a change to "blue", gives `Was: take the red ones`, with no sign that it
   starts inside a sentence.
8. **A slip in timed typing can still invent a speaker,** with exit 0. `1 – 4 Ann: Hi`, with the dash that
   a word processor puts in, is spoken by "– 4 Ann", and `2 Ann:Note: two tablets` by "Ann:Note".

I also saw the two limits that the owner has settled: a change of spacing where the quotes start, and
quotes that grow with every turn (1,500 such turns print 29 MB, in 0.4 s).

## 2027-01-07, at 65f8d0a: two bugs, which both print an answer above its question

This review looked where the last one didn't, above all at the order of turns when erasing meets a loss.
In the inputs, ` / ` separates lines of timed typing.

### Bugs, worst first
Both break NOTES.md's rule that, after a long pause, "the new text only counts as a correction if it
follows the erasing by less than 3 seconds, and more than blanks were erased". README.md calls it proved
that only such a correction carries a turn past someone else's. Both exit with 0.

1. **If a loss has a backspace on each side, a later answer joins the turn before the loss.** Encode this,
   and drop Edith's packets sent from 8 to 16 s, which loses her Enter and her "B":

       0-2 Ann: Did you sleep?\n
       4-6 Edith: Yess\b
       8 Edith: \n
       10-12 Ann: Any pain?\n
       15 Edith: B
       17-18 Edith: \bNo\n

   - **Right:** Edith's "Yes[text lost]", Ann's "Any pain?", and then Edith's "[text lost]No" at 0:17. Her
     last erasing was at 6 s, 11 seconds before "No", since "a backspace that stops at a mark erases
     nothing". The program prints just that if either backspace is left out, the first with its extra "s".
   - **Printed:** `Edith (0:04)` has "Yes[text lost]No", and "Any pain?" comes last, unanswered. So she
     seems to say that she didn't sleep. `--changes` prints the same, with no note.
2. **Erasing only a space that follows a mark does the same.** Encode `0-2 Ann: Did you sleep?\n /
   4-5 Edith: Yes / 6 Edith: . / 9.5 Edith: \s / 11-13 Ann: Any pain?\n / 17-18 Edith: \bNo\n`, and drop
   Edith's packets sent from 6 to 7 s, which loses only the full stop.
   - **Right:** "No" below "Any pain?", at 0:17, since only a blank was erased. That's where it is when
     nothing is lost.
   - **Printed:** `Edith (0:04)` has "Yes[text lost]No", and "Any pain?" comes last. If that's meant,
     NOTES.md doesn't say so.

### Gaps for the owner to decide
Each comes under a limit in README.md or a rule in NOTES.md, so none is counted as a bug.

1. **Erasing a stray space can lift an answer above its question, with nothing lost.** `0-2 Ann: Did you
   sleep?\n / 4-6 Edith: Yes\s / 10-12 Ann: Any pain?\n / 17-18 Edith: \b\sNo\n` reads "Yes No", and then
   "Any pain?". Should erasing only a space count as a correction after an answered pause?
2. **A false start can still count 50 seconds after it was erased.** `0-2 Ann: Did you sleep?\n /
   4-5 Edith: Yes. / 9-10 Edith: \sI\b / 20-22 Ann: Any pain?\n / 60-61 Edith: \bNo\n` reads "Yes.No", and
   then "Any pain?". Without the `I\b`, "No" is below its question. README.md allows this of a false start
   that followed no Enter, though NOTES.md's 3 seconds seem to rule it out.
3. **A loss can turn a whole question into a one-key reply.** Encode `0-2 Ann: Did you sleep?\n /
   4-5 Edith: Yes / 7-11 Ann: Any pain? / 13-14 Edith: No`, and drop Ann's packets sent after 7.5 s. Edith
   has "YesNo" at 0:04, and Ann's "A[text lost]" comes after it. Should a loss help to answer a pause?

### What I tried, on the built program
- 3,000 random calls of people who take turns and correct their typos, each decoded whole and with five
  different outages of 5 to 40 seconds. Every whole call was in order. Of the 15,000 others, 12 weren't:
  five had a backspace on each side of the loss, as in bug 1, and seven were gap 3.
- Every Unicode code point as a key. Control codes, line separators and direction marks are refused, and
  never reach standard error. So are 128 private-use ones. The rest come back from a round trip unchanged.
- Packets with missing, repeated and null fields, and the largest numbers and times. 18 spellings of a time
  in timed typing.
- A pipe, a named pipe and a reader that each stall for two minutes, non-blocking pipes, a terminal, closed
  and full streams, signals while reading, odd file names, and output added to the file that's being read.
- The settled limit on growing quotes, on 20,000 turns that each erase the space before them. It prints
  1.1 GB, in 14 s.
