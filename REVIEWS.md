# Reviews

## 2027-01-09, at b8baf6e

I found three small bugs, and none in the arithmetic, the fitting or Fill the rest.

I drove the built page in Chromium. About 5,900 random edits, Undos and reloads were compared with a
separate model in exact fractions: the timeline's syllables, the start and the landing, the counts
of endings, the hint about repeats, and the fields. Those had 85 fills, of which 80 were rightly
refused. I also tried mixed subdivisions with a landing between beats, timing each stroke through a
loop; 32,656 endings and a fill of 39 clips, each under half a second; pasted marks and Tamil;
double clicks, keys and dragging; phone sizes and printing; two tabs; replacing a lesson and undoing
it; blocked storage; a save and a link cut short; and killing the browser. No other browser or real
phone was tried, and nobody listened.

### Bugs, worst first

Each starts in a new browser profile, on the Adi example.

1. **Ending only can start in the middle of the ending.**
   - Input: set **Cycle** to 4, and turn on **Ending only**. Pick 2 pulses to a beat, choose the
     first offer, 9 (1) 9 (1) 9, and press **Play**.
   - Right: it plays from cycle 2, beat 1. The ending starts at cycle 2, beat 3, the button says
     "Start from the cycle that leads into the ending", and nobody has moved or paused the playhead.
   - Seen: it plays from cycle 3, beat 1, in "Ending, 2 of 3", so the first statement is skipped.
     Setting **Cycle** back to 3, instead of choosing that offer, leaves only the ending's last two
     pulses to be played.
2. **A link that's opened just after a crash is dropped without a word.**
   - Input: add the phrase "my own work", and kill the browser (SIGKILL) 1 to 3 seconds later. Start
     it again, and open a link to another lesson as the first visit to the page.
   - Right: the page asks "Replace your lesson?", as it does if the kill comes after 8 seconds, and
     opens the link's lesson if she agrees.
   - Seen, 9 times of 9: nothing is asked or said, and the link is gone from the address. Her own
     lesson is shown, so a student could take it for the one that was sent. The link's lesson shows
     for only about 25 ms first. Her own work isn't lost.
3. **Gaps say forgets its phrase when that's reworded, if the chosen ending says it too.**
   - Input: set **Gaps say** to "ta di gi na tom", and leave 5 (3) 7 (3) 9 chosen. Reword that
     phrase to "ta dhi gi na tom", and go back to the Ending tab.
   - Right: **Gaps say** is "ta dhi gi na tom". README.md says that it "follows its phrase when
     that's reworded", and there has been no reload, Undo or link.
   - Seen: it's "Nothing".

### For the owner to decide

I saw each of these. They're gaps that README.md names or its rules allow, but could hurt someone.

- **Pasted text can be miscounted with no warning** but the count under the field. "ta‑ka" with a
  Unicode hyphen (U+2010 or U+2011) is one pulse, though it looks like "ta-ka", which is two. So is
  "ta，ka" with a wide comma. "ta di gi na tom x3" is six pulses, while "×3" is refused.
- **A tab from before there were repeats can spoil a newer lesson.** It shows 5 (2) 5×2 (2) 5×3 as
  5 (2) 5 (2) 5 with silent gaps, and one edit there saves that for every tab, with no notice or Undo.
- **A replaced lesson is gone after a reload,** unless its link was copied. The page does ask first.
- **Two tabs that save at the same instant lose one edit,** with no notice.
- **Rewording 5, 7, 9 to 6, 8, 10 loses the chosen ending,** though the result is even.
- **Two encodings of "தொம்" are two phrases** that look the same in the list.
- **Fill the rest is offered where it can't succeed,** as for the 3/20 beat before the example's first
  offer at 5 to a beat. With 40 clips already, its refusal advises "Pick a longer phrase", which
  can't help.

## 2027-01-09, again, at 627b204

I found four small bugs, all in how things are shown. None loses work or gives a wrong position.
The code hasn't changed since the review above, so its three bugs stand. I didn't try them again.

I drove the built page in Chromium, where that review hadn't looked:

- **Links:** one over another's question or over the help, Back, a reload during the question, marks
  stuck to the end, impossible lessons, a subfolder, and copying over plain HTTP.
- **Typing and clips:** an input method, phrases such as `__proto__` and `<b>ta</b>`, control
  characters, Undo in the middle of a drag, and dragging by touch.
- **Playing:** the first strokes after Play and Pause, changing the landing or the tab while it
  plays, a slowed processor, and five minutes of looping, in which memory leveled off.
- **Showing:** following the playhead at seven window sizes, long syllables, large text, high
  contrast, and printing in dark mode and over three pages.

In long loops, the audio clock here fell behind by 0.1 to 0.6 seconds a minute, and the page caught
up in skips of about 30 ms. The sound took about 5% of the audio thread, so I put that down to this
machine, but it's worth a listen. No other browser or real phone was tried, and nobody listened.

### Bugs, worst first

Each starts in a new browser profile, on the Adi example.

1. **On a phone, the playhead cuts off a long syllable.**
   - Input: on a screen 360 pixels wide, reword "ta , din , din , na ," to "dhalaangu tom", and look
     at the playhead on the first beat.
   - Right: it shows "dhalaangu". SPEC.md has the playhead show the syllables, and the page accepts
     up to 10 letters in one.
   - Seen: the large syllable runs off the screen in the middle of its "g", and the page becomes 391
     pixels wide. The small line under it is whole. "takadimi", the help's own example, runs over
     the edge of the dark panel too.
2. **After the scroll bar is dragged, Play doesn't bring the playhead back.**
   - Input: in a window of 1400 by 700, set **Cycle** to 8, press **Play**, and at once **Pause**.
     Drag the timeline's scroll bar well down. Press **Back to the start**, the right arrow key,
     and then **Play**.
   - Right: the first line comes back into view. README.md says that "Play, or moving the playhead,
     brings it back".
   - Seen: none of the three scrolls it. The first four beats play out of sight, and the timeline
     comes back only when the playhead reaches the next line.
3. **The practice sheet breaks "tom" in two.**
   - Input: in a window 1400 pixels wide, pick 7 pulses to a beat, choose the first offer,
     9 (6) 9 (6) 9, and print on A4.
   - Right: each "tom" is written whole, as it is on the screen, since it's one syllable.
   - Seen: all three in the ending are printed as "to" with "m" under it. The same happens to a clip
     of "ta di gi na tom" at 9 to a beat, on Letter paper.
4. **In high contrast, the chosen ending's formula can hardly be seen.**
   - Input: open the page with forced colors on, as Windows' contrast themes set them. I used
     Chromium's emulation.
   - Right: the chosen offer can be read as well as the others.
   - Seen: its "5 (3) 7 (3) 9" is white on cream in the light theme, and black on dark brown in the
     dark one. In the light theme, **Ending only** and the drum and hand buttons are also pale
     yellow on cream while they're on.

### For the owner to decide

I saw each of these too.

- **A reload while "Replace your lesson?" is asked drops the link,** with no notice. Her own lesson
  is shown, and she has to open the link again.
- **A full stop or a bracket stuck to a link's end** gets "damaged or cut short. Ask for it again",
  though the whole lesson is there.
- **A half-typed rewording is hidden when its phrase goes,** as when an empty lesson is opened. If
  that phrase is added again, its row opens as a form with the old typing in it.
- **"Back one pulse" seems to do nothing the first time after Pause.** It goes to the start of the
  pulse that's already shown.
- **A long phrase makes the playhead's panel grow on a phone,** by 73 pixels for one of 32 pulses on
  a screen 360 wide. On one 320 wide, it can then cover the line that the playhead has stepped back to.
