# Reviews

## 2027-01-07, at 6f66432: no bug found

### What I tried, on the built program
- 6,000 random calls of two or three speakers, with erasing, ties, and lost, repeated and shuffled
  packets, with and without each option. The turns had just what was left standing, and no letter that
  had a reply vanished with `--changes`. `--until` matched the same call cut by hand, and, where nothing
  was lost, the encoding of just the early typing.
- The same calls with bytes damaged. Nothing panicked, and `--until` changed no report or exit code.
- A call cut short at every byte. It was refused, or came out whole, or had a mark.
- 30 spellings of a time, misplaced and repeated options, a link, a folder, a full disk, a doubled file,
  and each command's output as the wrong input.
- CRLF, a byte-order mark, flags, joined emoji, Hindi, Persian, and text that looks like a heading or a mark.
- 3 million keys in one packet (3 s), a damaged line of 256 MB, and brackets nested a million deep.

### Gaps for the owner to decide
Each follows README.md or NOTES.md, so none is counted as a bug, but each could hurt. The worst is first.
In the inputs, ` / ` separates lines of timed typing.

1. **A lost question's mark comes after its answer.** Encode `0-2 Ann: Tea?\n / 5-8 Ann: Taken your
   tablets?\n / 10-11 Edith: Yes\n / 15-16 Ann: Good\n`, and drop Ann's packets sent from 4 to 10 s. It
   reads "Tea?", "Yes", "[text lost]Good", so Edith seems to have said yes to tea, with nothing missing
   in between. Should a mark go before a reply that the lost text may have preceded?
2. **`--until` can name someone who only joined later.** Encode `0-3 Edith: Two tablets\n / 300-305
   Solicitor: About your will\n`, and drop the solicitor's first three packets. `--until 0:08` prints a
   turn headed `Solicitor (0:08)` with a mark, and lists them as missing a keystroke. With no loss, the
   name isn't there. So NOTES.md's open question is also about privacy: the nurse learns who came next.
3. **`--until` shows what was taken back.** `0-3 Edith: Tablets at 8\n / 5-8 Edith: I hate the nurse`,
   erased at 9 to 11 s, is printed by `--until 0:08`, and is nowhere in the whole transcript. The ticket
   asks for this, and only README.md warns of it.
4. **A quick reply can seem to agree to other words, even with `--changes`.** `0-1 Ann: Take 1 /
   1.5-2.5 Edith: Yes\n / 5 Ann: 0` reads "Take 10", "Yes", with no note, since nothing was erased.
   `0-2 Ann: Come on Monday? / 2.5-3 Edith: Yes\n / 3.5-5 Ann: \b\b\b\b\b\b\bFriday?` reads "Come on
   Friday?", "Yes", with no note, since Ann paused for less than 2 seconds.
5. **One damaged time ends a speaker's part early, with no mark.** Encode `0-6 Ann: Take 2 tablets, but
   not today\n`, and change the first `"at":2896` to `"at":92896`. `--until 0:08` prints "Take 2 tablets",
   though the whole transcript is still right. It exits with 1, or with 0 if the call has no copies.
6. **One damaged copy beats two good ones.** In `0-1 Ann: Take 2`, change the first `"key":"2"` to "7".
   It prints "Take 7" and exits with 1, but the transcript that's kept has no sign of doubt.
7. **A note's quote can leave out a "not".** `0-1 Ann: Do not\s / 2 Edith: ? / 4-7 Ann: take the red
   ones\n`, then a reply and a change to "blue", gives `Was: take the red ones`, with no sign that it
   starts inside a sentence.
8. **A slip in timed typing can still invent a speaker,** with exit 0. `1 – 4 Ann: Hi`, with the dash that
   a word processor puts in, is spoken by "– 4 Ann", and `2 Ann:Note: two tablets` by "Ann:Note".

I also saw the two limits that the owner has settled: a change of spacing where the quotes start, and
quotes that grow with every turn (1,500 such turns print 29 MB, in 0.4 s).
