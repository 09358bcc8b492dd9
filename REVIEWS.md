# Reviews

## 2027-01-09, at b8baf6e

I found three small bugs, and none in the arithmetic, the fitting or Fill the rest.

I drove the built page in Chromium. About 5,900 random edits, Undos and reloads were compared with a
separate model in exact fractions: the timeline's syllables, the start and the landing, the counts
of endings, the hint about repeats, and the fields. Those had 85 fills, of which 80 were rightly
refused. I also tried mixed subdivisions with a landing between beats, timing each stroke through a
loop; 32,656 endings and a fill of 39 clips, each under half a second; pasted marks and Tamil;
double clicks, keys and dragging; phone sizes and printing; two tabs; replacing a lesson and undoing
it; blocked storage; a save and a link cut short; and killing the browser. No other browser or real
phone was tried, and nobody listened.

### Bugs, worst first

Each starts in a new browser profile, on the Adi example.

1. **Ending only can start in the middle of the ending.**
   - Input: set **Cycle** to 4, and turn on **Ending only**. Pick 2 pulses to a beat, choose the
     first offer, 9 (1) 9 (1) 9, and press **Play**.
   - Right: it plays from cycle 2, beat 1. The ending starts at cycle 2, beat 3, the button says
     "Start from the cycle that leads into the ending", and nobody has moved or paused the playhead.
   - Seen: it plays from cycle 3, beat 1, in "Ending, 2 of 3", so the first statement is skipped.
     Setting **Cycle** back to 3, instead of choosing that offer, leaves only the ending's last two
     pulses to be played.
2. **A link that's opened just after a crash is dropped without a word.**
   - Input: add the phrase "my own work", and kill the browser (SIGKILL) 1 to 3 seconds later. Start
     it again, and open a link to another lesson as the first visit to the page.
   - Right: the page asks "Replace your lesson?", as it does if the kill comes after 8 seconds, and
     opens the link's lesson if she agrees.
   - Seen, 9 times of 9: nothing is asked or said, and the link is gone from the address. Her own
     lesson is shown, so a student could take it for the one that was sent. The link's lesson shows
     for only about 25 ms first. Her own work isn't lost.
3. **Gaps say forgets its phrase when that's reworded, if the chosen ending says it too.**
   - Input: set **Gaps say** to "ta di gi na tom", and leave 5 (3) 7 (3) 9 chosen. Reword that
     phrase to "ta dhi gi na tom", and go back to the Ending tab.
   - Right: **Gaps say** is "ta dhi gi na tom". README.md says that it "follows its phrase when
     that's reworded", and there has been no reload, Undo or link.
   - Seen: it's "Nothing".

### For the owner to decide

I saw each of these. They're gaps that README.md names or its rules allow, but could hurt someone.

- **Pasted text can be miscounted with no warning** but the count under the field. "ta‑ka" with a
  Unicode hyphen (U+2010 or U+2011) is one pulse, though it looks like "ta-ka", which is two. So is
  "ta，ka" with a wide comma. "ta di gi na tom x3" is six pulses, while "×3" is refused.
- **A tab from before there were repeats can spoil a newer lesson.** It shows 5 (2) 5×2 (2) 5×3 as
  5 (2) 5 (2) 5 with silent gaps, and one edit there saves that for every tab, with no notice or Undo.
- **A replaced lesson is gone after a reload,** unless its link was copied. The page does ask first.
- **Two tabs that save at the same instant lose one edit,** with no notice.
- **Rewording 5, 7, 9 to 6, 8, 10 loses the chosen ending,** though the result is even.
- **Two encodings of "தொம்" are two phrases** that look the same in the list.
- **Fill the rest is offered where it can't succeed,** as for the 3/20 beat before the example's first
  offer at 5 to a beat. With 40 clips already, its refusal advises "Pick a longer phrase", which
  can't help.
