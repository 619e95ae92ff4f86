# livetext

In a live text call, words appear letter by letter as they're typed. Each packet carries the new
keystrokes, and copies from the packets before it. `livetext` rebuilds a saved call as a transcript
to keep. It repairs lost packets from the copies, applies each speaker's backspaces to their own
words, and writes `[text lost]` where no copy arrived.

## Use

Build it with `stet build`, which writes `tmp/main`.

    tmp/main encode examples/sunday.typing > tmp/sunday.call
    tmp/main decode tmp/sunday.call > tmp/sunday.txt

Both commands read standard input if no file is named. `encode --copies N` repeats each keystroke in
N later packets (0 to 9, and 2 by default).

A packet is one line, so you can lose some by deleting lines. `sed 95,96d` changes nothing in the
transcript, but seven in a row are too many:

    sed 95,101d tmp/sunday.call | tmp/main decode

```text
Ann (0:00)
  Hello Gran! How are you feeling?

Edith (0:06)
  Much better, thank you dear.

Ann (0:13)
  Good! Ben and I will visit on Sunday at 3.

Edith (0:23)
  Lovely. Please br[text lost]blue cardigan.

Ann (0:33)
  Will do ❤️

[text lost] shows where typing never arrived. Corrections may have been lost
with it, so the words just before it may be wrong. What's missing:
  Edith: 7 keystrokes
```

| Exit code | Meaning |
|-|-|
| 0 | It's done, even if some text was lost on the way. |
| 1 | The transcript is printed, but the call has damaged lines, which standard error lists. |
| 2 | The command line or the input is wrong, and nothing is printed. |
| 3 | The output couldn't be written. |

## Turns

Another speaker's turn can come in after Enter, after a pause of 3 seconds between words or of 10
seconds inside a word, and at any pause that was answered, even inside a word.

A speaker's pause runs from one of their keys to their next. It's **answered** if other speakers,
together, pressed two or more keys in it, and none less than a second from either end.

- Exactly one second is enough. A key at the very moment that the pause begins or ends is in it.
- Enter and Backspace count as keys, and a hang-up doesn't. Only keys that arrived count, each once.
- A correction stays in the turn that it corrects.

Timing can't always tell a finished turn from a hunt for a key. A quicker or one-key reply can still
leave turns joined, and a reply during a hunt for a key can split a word.

## Timed typing

```text
# Comments and blank lines are skipped.
0.5 Ann: H
0.8-3 Ann: elo\blo Gran\n
```

A line has a time in seconds, a name, a colon and a space, and then keys. With two times, the keys are
spread evenly from one to the other. `\b` is Backspace, `\n` is Enter, `\s` is a space (easier to see
at the end of a line) and `\\` is a backslash. Speakers may overlap, but each one's time only goes
forward.

## A saved call

```json
{"speakers":["Ann"]}
{"speaker":"Ann","sent":600,"copies":[],"new":[{"number":0,"at":500,"key":"H"}]}
{"speaker":"Ann","sent":900,"copies":[{"number":0,"at":500,"key":"H"}],"new":[{"number":1,"at":800,"key":"e"}]}
```

The first line lists the speakers, and the packets follow in any order. Times are in milliseconds, and
packets go out every 300 while there's something to send. Each speaker numbers their keystrokes
from 0. A key is one character, `Enter`, `Backspace`, or the `HangUp` that ends a speaker's typing.

## What's proved

These hold from the packets that were read to the turns that are about to be printed:

- Each keystroke of which any copy arrived is applied exactly once, in the order of its number.
- Each run of keystrokes that never arrived has a mark, and so does a missing hang-up. Nothing else
  has one.
- No later keystroke removes a mark, or any of the text before it.
- A packet changes none of another speaker's keystrokes, and a speaker's text comes from their own
  keystrokes alone.
- Wherever turns are cut, those under a speaker's name hold all of that text, in order, and nothing
  else, apart from dropping blanks at its very start. Which characters are blank is only tested.

Given a pause's two ends and the times of everyone's keys, it counts as answered exactly when the rule
under "Turns" says so. Finding those pauses and times is only tested.

## What's only tested

- Reading timed typing, packing it into packets, and writing and reading the saved call.
- Where turns are cut, how different speakers' turns are ordered, and printing them. That includes
  repeating a mark that falls between two turns.
- That people who take turns of two keys or more, a second or more apart, are printed in the order
  that they spoke, if nothing is erased or lost. This is tried on generated calls.
- The two commands together: against a simple model, with packets that are lost, late and repeated,
  and on a call of a million keystrokes.

Names and characters are checked as they're read, so that none can send control codes to a terminal.
