# livetext

`livetext` turns a saved live text call into a transcript that's easy to read and to keep. In a live text
call, people type to each other, and each letter appears as soon as it's typed. The program is meant for
a deaf care home resident who talks with relatives that way, and for the relative or nurse who prints the
call for them afterward.

A call travels in small packets, and some get lost on the way. So each packet also carries copies of the
last few keystrokes. `livetext` fills the gaps from those copies, takes out what each person erased, and
sets out the rest in turns. Where no copy arrived, it writes `[text lost]`, which this page calls a mark.

It runs in a terminal, and has two commands. `decode` prints the transcript of a saved call. `encode`
makes a saved call from a file that says who typed what, and when. The program only reads calls in
[its own format](#a-saved-call), and not those that other software saved.

## Try it

Run these in the project's folder. The first builds the program as `tmp/main`, the second makes a saved
call from [a sample of typing](examples/sunday.typing), and the third prints its transcript.

    stet build
    tmp/main encode examples/sunday.typing > tmp/sunday.call
    tmp/main decode tmp/sunday.call

```text
Ann (0:00)
  Hello Gran! How are you feeling?

Edith (0:06)
  Much better, thank you dear.

Ann (0:13)
  Good! Ben and I will visit on Sunday at 3.

Edith (0:23)
  Lovely. Please bring my blue cardigan.

Ann (0:33)
  Will do ❤️
```

Each heading says who spoke, and how far into the call they began. To keep the transcript in a file, add
`> tmp/sunday.txt` to the last command.

Each packet is one line of the saved call, so you can see what a bad connection does by deleting lines.
Losing lines 95 and 96 changes nothing, but seven in a row are too many to repair:

    sed 95,101d tmp/sunday.call | tmp/main decode

The transcript now ends like this:

```text
Edith (0:23)
  Lovely. Please br[text lost]blue cardigan.

Ann (0:33)
  Will do ❤️

[text lost] shows where typing never arrived. Corrections may have been lost
with it, so the words just before it may be wrong. What's missing:
  Edith: 7 keystrokes
```

## How far you can trust it

Some of the program is proved, which means that a computer has checked its logic for every possible call.
It's proved that each keystroke counts just once, as long as one copy of it arrived. Where typing never
arrived there's a mark, and no backspace can remove it. One person's erasing never touches another's
words, and each person's turns hold all their words that arrived and weren't erased, in order.

The proofs take the program a step at a time. Reading the saved file, and passing the call from one step
to the next, are only tested, which means that they've been tried on many sample calls. The proofs also
take the saved call at its word, so a damaged file can give a wrong or repeated letter, with no mark.

A transcript can still mislead. The program judges whose turn it is by timing, so an answer can sometimes
appear above its question. Someone can also seem to agree to words that were changed after they replied.
So if something matters, such as a dose or a date, check it with the person who said it.

The full lists of [what's proved](#whats-proved) and [what's only tested](#whats-only-tested) are at the
end of this page.

## Seeing what was changed: `--changes`

A transcript shows only the words that weren't erased. Say that Ann asks "Come on Monday?", Edith says
"Yes", and Ann then changes it to "Friday?". The transcript has Edith agreeing to Friday.
`decode --changes` adds a note that shows what she really agreed to:

    tmp/main encode examples/monday.typing | tmp/main decode --changes

```text
Ann (0:00)
  Come on Friday?

Edith (0:05)
  Yes

Ann changed this after a reply (0:09)
  Was: Come on Monday?
  Now: Come on Friday?

Edith (0:15)
  Oh
```

The notes don't catch every change. [Changes after a reply](#changes-after-a-reply) has the exact rule,
and what it can miss.

## Showing part of a call: `--until`

To show someone the start of a call without the talk that came after it, print it as it stood at a
given time:

    tmp/main encode examples/monday.typing | tmp/main decode --until 0:08

```text
The call until 0:08

Ann (0:00)
  Come on Monday?

Edith (0:05)
  Yes
```

**Read the part before you show it.** Words that were erased later still stand in it.

**This can name someone who only joined later.** A lost keystroke has no time, so if it may have been
early enough, it's marked and counted as missing. If a later speaker's first keystrokes were lost, their
name is shown with that mark.

Write the time exactly as a heading shows it, such as `0:08` or `1:02:03`. Anything else, such as `8`,
`05:00` or `75:00`, is refused. The first line always gives the time, even if it's after the call's end.

The call reads as though everyone had hung up at the end of that second, even inside a word. So `0:08`
takes a key at 8.999 seconds, but not one at 9. With `--changes`, notes come only from the keys that count.

- If a speaker's clock goes back, their typing still ends before their first key that's too late. So a
  damaged time can stop a speaker early, with no mark.
- The whole file is still checked, so damage after the time is reported too, with the same exit codes.

## The command line

    tmp/main encode [FILE] [--copies N]
    tmp/main decode [FILE] [--changes] [--until TIME]

Both commands read standard input if no file is named. `encode` reads [timed typing](#timed-typing), and
`--copies N` repeats each keystroke in N later packets. N can be from 0 to 9, and is 2 by default.

| Exit code | Meaning |
|-|-|
| 0 | It's done, even if some text was lost on the way. |
| 1 | The transcript is printed, but the call has damage, which standard error lists. |
| 2 | The command line or the input is wrong, and nothing is printed. |
| 3 | The output couldn't be written. |

## Turns

Turns are printed in the order that they began, and hold the text that's **left standing** once each
speaker's backspaces have been applied. Text that's typed in place of something erased can count as a
**correction**, which stays in the turn that it corrects. The rules below say when it does, and where
turns are cut. NOTES.md has their finer points.

Another speaker's turn can come in after Enter, after a pause of 3 seconds between words or of 10
seconds inside a word, and at any pause that was answered, even inside a word.

A speaker's pause runs from one of their keys to their next. It's **answered** if other speakers,
together, pressed two or more keys in it, and none less than a second from either end.

- Exactly one second is enough. A key at the very moment that the pause begins or ends is in it.
- Enter and Backspace count as keys, and a hang-up doesn't. Only keys that arrived count, each once.

**Where a speaker pressed Enter, another turn can come in.** That place stays, even if the Enter is
erased, until something to read before it is erased. The first thing to read that's left standing
after it is never a correction, and has its own time.

- Spaces and Enters aren't something to read.
- If nobody came in, the text joins up, without the erased Enter.
- A whole line that follows Enter, and is erased and retyped after someone came in, moves below their
  turn.
- Every other correction stays in the turn that it corrects, unless that whole turn was erased.

**Where a turn could already come in, new text is only a correction if the speaker has erased something
to read since their last long pause.** A long pause is 3 seconds or more, or answered, whichever key
ends it.

**One loss can show twice.** Lost text has no time, so if typing was lost right between two of a
speaker's turns, the first ends with its mark, and the second begins with it. After Enter, the mark has
its own line. The list of what's missing counts the loss once.

### Where turns can mislead

Timing can't tell every answer from a correction. An answer can still land above its question if it
begins by erasing a false start that followed no Enter, the words of the line before, or a space that
was typed straight after the last word.

Nor can it always tell a finished turn from a hunt for a key. A quicker or one-key response can
still leave turns joined, as can a loss that leaves just one key of a response. A response during a hunt
for a key can split a word.

If someone erases a space after a mark, and retypes it after another speaker came in, that can make a
turn that shows only `[text lost]`.

## Changes after a reply

With `--changes`, each change after a reply gets a note.

A **reply** is a speaker's pause of 2 seconds or more in which anyone else pressed a key, even just one.
Pauses and keys are counted as for turns. All the text that stood when the pause began has had the reply.

A **change** is erasing any of that text before the speaker's next reply, or the end of their typing.
Erasing a space counts, and erasing only Enters doesn't. All the erasing in that stretch makes one note,
unless the words read the same afterward. The note comes in as someone else's turn would, when the erasing
began. NOTES.md says just where its quotes start and end.

The notes have these limits:

- A reply isn't seen if the speaker never paused for 2 seconds around it.
- Adding to the text makes no note, so "Take 1", a quick "Yes" and a "0" can read "Take 10", "Yes".
- An erased false start can get a harmless note.
- The quotes can start inside a sentence, with no sign of it, and so leave out a "not".
- Lost backspaces aren't guessed at, so a change that was lost shows only as `[text lost]`.
- Changing only the spacing just where the quotes start makes no note, since they're trimmed. So "not",
  a reply, " able" and another reply can become "notable" without one.
- The quotes start no later for someone who never presses Enter, and corrects the end of every turn.
  They're quoted at greater length each time.

## Timed typing

Timed typing is what `encode` reads. It looks like this:

```text
# Comments and blank lines are skipped.
0.5 Ann: H
0.8-3 Ann: elo\blo Gran\n
```

A line has a time in seconds, a name, a colon and a space, and then keys. With two times, the keys are
spread evenly from one to the other. `\b` is Backspace, `\n` is Enter, `\s` is a space (easier to see
at the end of a line) and `\\` is a backslash. Speakers may overlap, but each one's time only goes
forward.

So that a slip doesn't invent a speaker, a name can't contain a colon (`:`), or begin with a dash (`-`,
U+2010 to U+2015, or U+2212). `1 – 4 Ann: Hi` is refused, and has to be `1-4 Ann: Hi`, and
`2 Ann:Note: two tablets` needs a space after `Ann:`. Saved calls with such names still open.

A full-width colon (`：`) is accepted in a name, so `2 Ann：Note: two tablets` is spoken by `Ann：Note`.

## A saved call

A saved call is what `encode` writes and `decode` reads. It has one JSON object on each line:

```json
{"speakers":["Ann"]}
{"speaker":"Ann","sent":600,"copies":[],"new":[{"number":0,"at":500,"key":"H"}]}
{"speaker":"Ann","sent":900,"copies":[{"number":0,"at":500,"key":"H"}],"new":[{"number":1,"at":800,"key":"e"}]}
```

The first line lists the speakers, and the packets follow in any order. Times are in milliseconds, and
packets go out every 300 while there's something to send. Each speaker numbers their keystrokes
from 0. A key is one character, `Enter`, `Backspace`, or the `HangUp` that ends a speaker's typing.

### Damage

There's no checksum, so damage that leaves a packet readable can go unnoticed. A wrong number can repeat
a letter or add a false mark, and a wrong letter in the first copy beats the good copies after it.

A keystroke that's numbered after its speaker's hang-up is damage, wherever in the file it comes. If a
speaker has several hang-ups, the lowest-numbered counts. `decode` treats such a keystroke as though it
never arrived, for pauses too, names the speaker on standard error, and exits with 1.

A packet whose numbers don't count up is lost whole, even if the odd number is after the hang-up, and
its other keystrokes get a mark if they have no copies. So the rule about hang-ups only covers packets
that are otherwise sound.

A call with no readable header is refused, and if a name in the header is damaged, that speaker's
packets are left out. To mend either, retype the first line, with the names just as the packets have them:

    { echo '{"speakers":["Ann","Edith"]}'; sed 1d damaged.call; } | tmp/main decode

### One call to a file

Keep each call in a file of its own. If any later line is a header, even an identical one, `decode`
refuses the file, and gives that line's number. Two recordings of the same call can fill each other's
gaps. Join them by leaving the second header out:

    awk 'NR == 1 || FNR > 1' first.call second.call | tmp/main decode

Nothing checks that they really are one call. A second header that's damaged, or that's at the end of a
line that was cut short, is only a damaged packet. `decode` exits with 1, and the two calls are mixed.

## What's proved

Each list below covers one step. That the commands pass everything from one step to the next is only
tested, as is reading the command line and the files.

The proofs take each packet that was read at its word. So a damaged number can still repeat a letter, and
a damaged time can make `--until` stop a speaker early, with no mark. The proofs don't rule out a crash,
such as running out of memory.

**Encoding,** from the keystrokes that were read to the packets that are about to be written:

- Each keystroke goes out in the first packet after it's pressed, and is repeated in as many more as
  `--copies` says. A packet holds those keystrokes, in order, and no others.
- Packets are in order of time, and the numbers in each count up, as the decoder requires.

**Each speaker's text,** from the packets that were read to the turns:

- If a speaker's hang-up arrived, a keystroke that's numbered after it counts as never sent. It isn't
  applied, leaves no mark, and counts in nobody's pauses.
- Every other keystroke is applied exactly once, in the order of its number, if any copy of it arrived.
- Each run of keystrokes that never arrived has one mark, and so does a missing hang-up. Nothing else
  has one.
- No later keystroke removes a mark, or any of the text before it.
- A packet changes none of another speaker's keystrokes, and a speaker's text comes from their own
  keystrokes alone.
- A speaker's turns hold all the text that they left standing, marks included, in order, and nothing
  else. Only blanks (spaces and Enters) at its very start are dropped.

**The order of turns,** with or without notes among them:

- A pause is answered exactly when [Turns](#turns) says so, going by the keys that arrived.
- Only the call's speakers have turns, and a turn begins only where [Turns](#turns) says that one can.
  It has the time of its first thing to read, unless the speaker's clock had gone back.
- Turns are in the order that they began, and a tie goes to the speaker who is listed first.
- Once another turn or a note has begun, a turn ends at the next place where one can come in. Only a
  correction carries it further.
- A correction stays in its turn. It only begins a new one if someone else or a note had come in before
  the erased text was typed. [Turns](#turns) says what counts as a correction, and NOTES.md says how far
  it runs.
- If an Enter arrived, the next line never starts above a turn that had already begun. That holds
  whatever false starts were erased, so long as the speaker's earlier words were left alone. A line
  starts at its first thing to read, which may be a mark.
- Erasing before a long pause never lifts later words. If a speaker has erased none of their earlier
  words since the pause, whatever they type from a place where a turn can begin is never above a turn
  that began before they resumed. If their clock went back, that's the earliest of their keys since.
- When people take turns of two keys or more, a second or more apart, their words are in the order that
  they were typed. This is for calls in which nothing is erased or lost, no clock goes back, and each
  speaker ends with their only hang-up. Blanks that a speaker resumes with can stay in their last turn.

**Notes,** from the packets that were read to the quotes:

- A pause is a reply exactly when [Changes after a reply](#changes-after-a-reply) says so, going by the
  keys that arrived.
- Text that had a reply doesn't vanish unseen. At the speaker's next reply, or the end of their typing,
  it's still there, or is on the Was lines of a note with that speaker's name. Following it from there
  through a whole call is only tested.
- That proof can overlook a change of spacing or line breaks. So the note for such a change, as when
  "1 5" becomes "15", is only tested.
- A note quotes its own speaker's text. Was is the end of that text as it stood at a reply. Now is the
  text from the same place at the next reply or the end, cut to as many lines.

**With `--until`,** from the time that was given to the keystrokes that count:

- A time that's accepted is written just as a heading shows it, and runs to the end of that second.
- Each speaker hangs up at their first keystroke that arrived and is too late, and keeps all that came
  before it. The other lists then hold for what's kept.
- No keystroke with a later time is shown, or erases anything. But a lost keystroke has no time, so its
  mark can be shown, even under the name of someone who only joined later.
- A call is never cut short at any other time, or without the option.

**Printing,** from the turns and notes to standard output:

- Each turn is printed under its speaker's name and its time, with its exact spaces and line breaks,
  apart from blank lines and spaces at the ends of a line.
- If a mark is right between two of a speaker's turns, with not even a space in between, both show it. A
  turn repeats a mark only if that's just before it or just after it in the speaker's text.
- Each note is printed once, with its speaker's name, its time and all of its quotes. Turns and notes
  are in order of time, and in a tie, turns go first. With no notes, it's just the usual turns.
- The list of what's missing adds up the keystrokes that each speaker's marks stand for. It says
  "everything", with no time after it, only if nothing of theirs arrived.
- If `decode` exits with 0 or 1, it has printed one transcript and nothing else. With `--until`, a line
  with the time as it was given comes first, and then a blank line if there's more.

## What's only tested

These are tested, and not proved:

- Which keys and times a line of timed typing stands for. It's only proved that each speaker's
  keystrokes are numbered from 0 and never go back in time.
- Which names timed typing refuses.
- Which characters are blank, and which count as one character.
- Writing and reading the saved call, which packets count as damaged, refusing a second header,
  reporting keystrokes after a hang-up, and the exit codes.
- That there's just one packet for a speaker at a time, and none that's empty.
- Where a note's quotes start, what time it has, the order of notes that tie, and that there's no note
  where the rules call for none.
- That `--until` accepts every time that a heading can show and any later one, and that damage is
  reported as it is without the option.
- The whole transcript, which is compared with a simple model's, to the last space, with and without
  each option. The generated calls have emoji, accents, escapes, ranges of time, and packets that are
  lost, late and repeated.
- Calls of a million keystrokes, through the built program, with and without each option.

Names and characters are checked as they're read, so that none can send control codes to a terminal.
