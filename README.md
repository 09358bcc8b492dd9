# Landing on the Beat

A rhythm timeline for South Indian percussion. It fits a threefold closing phrase, a *mora*, into a
tala so that it lands exactly where the song returns. It runs in the browser, with no server.

It's written in Stet. Stet's pages are experimental, and this one has been tried only in Chromium.

    stet run --watch    # serves it at http://127.0.0.1:8080, with Node 22.15 or later
    stet test           # some tests need Chromium, and --scripts adds those in test/
    stet prove
    stet release        # writes the site to site/dist

## How to use it

The page opens on a finished lesson, so press **Play** first. To make your own, go through the tabs.

1. **Tala.** Pick a common one, or enter your own hand count for each beat.
2. **Phrases.** Write syllables with spaces between them. A comma or a dot is a pause of one pulse,
   and a semicolon is two. A dash is never a pause. Whatever Unicode classes as dash punctuation,
   the minus sign, and the bar lines "|", "।" and "॥" part two syllables and take no time. The
   full-width "，", "．", "；" and "｜" do what their plain forms do. A word with a letter in it is
   one syllable, so "takadimi" is one pulse. Any other word, such as "(", "_" or "3", is refused,
   since it may or may not mean a pause. Tick the phrases that an ending's statements may use.
3. **Clips.** Arrange phrases and rests from the first beat, each at 2 to 9 pulses to a beat.
   Once there's an ending, **Fill the rest** keeps time until it begins.
4. **Ending.** Say where the song returns, on a beat or between two, and choose an ending.
   `5 (3) 7 (3) 9` means phrases of 5, 7 and 9 pulses, with gaps of 3. An offer that says one
   phrase once in all three statements reads "Each statement: ta di gi na tom".

The playhead shows each syllable beside its hand count. To practice, turn on **Ending only** and
**Loop**, and silence the drum once you can say it alone. The arrow keys step by pulses.

The playhead waits at **Ending only**'s start after you turn that on, go back to the start in any
way, or play to the end. It then follows that start through any edit, Undo or Redo. Anywhere else
that it's paused or put, an edit leaves it there.

The browser keeps the lesson, with Undo. **Copy link** puts the whole lesson in a link, to send to
students or to keep. If the browser won't copy it, the page shows it, selected, to copy by hand.
**Print** makes a practice sheet. A phrase that's half typed is kept until the browser's tab is
closed.

A link or an example asks before it replaces your own work. What a crash of the browser took comes
back a moment after the page opens, so they wait for that. If the browser hasn't answered after five
seconds, they ask in any case.

If the saved lesson can't be read, the page opens on what an earlier version saved, or else on an
example, and says so in a notice that stays until it's dismissed. The notice is shown at each visit
until there's a new save, and also in an open tab that finds such a save. The unread text is kept:
a new save first copies it to "lesson.unread", and never touches an earlier version's. Once a link's
lesson has opened, it's saved, and the notice says instead that it was opened in the lost one's
place. So does the notice in any other tab. One that has been dismissed doesn't come back for that.

## Repeats and struck gaps

**Repeats,** in the Ending tab, is the most times that a statement may say its phrase, from 1 to 4.
There's no gap between repeats, and a statement may pass 32 pulses. There are two kinds of ending:

- Three statements that are each said the same number of times, as in `5×2 (3) 6×2 (3) 7×2`.
- One phrase said 1, 2, 3 times or 2, 3, 4 times, or either in reverse, as in `5 (3) 5×2 (3) 5×3`.

Same, Growing and Shrinking go by the statements' whole lengths. Endings from different phrases are
different, even if they sound alike. The least rest comes first, then the fewest repeats in all,
then Same, Growing and Shrinking, then the shortest gap, and then the order of the phrases. When
nothing listed fills the room, the page names the least number of repeats that would, if there is
one. The timeline and the printout mark where each repeat begins, and the playhead counts them.

**Gaps say** is nothing, or any one phrase of up to 12 pulses, ticked or not. Each gap begins with
that whole phrase and is silent for the rest, so "tam" in a gap of 3 is "tam , ,". A gap that's
shorter than the phrase is never offered. The formula keeps its numbers, and the gap's words are
given beside it.

- Changing either choice never changes the chosen ending. After a reload, or when an Undo or a link
  changes the ending or brings back its gap's phrase, the choices go to where it's listed.
  **Repeats** is only raised for that, as the longest gap is.
- Rewording a statement's phrase changes every repeat. Rewording the gap's changes both gaps, and
  keeps their length.
- If the gap's phrase is removed, or reworded to be longer than the gap, the ending has lost a
  phrase. It keeps the old words, and comes back when they're one of the phrases again.
- **Gaps say** follows its phrase when that's reworded, and goes back to nothing once the phrase is
  gone or has more than 12 pulses.
- A link is refused if its ending has any other repeats, or a phrase that's longer than its gap.

## Filling the rest

**Fill the rest,** in the Clips tab, is offered only while the chosen ending lands and has a rest
before it, and names that rest's length. It says any one phrase, ticked or not, over and over from
the end of the clips to the ending's first pulse. It goes at the chosen ending's pulses to a beat,
whatever the list of endings is turned to.

- It adds ordinary clips after the others, as few as will do: 16 repeats each, and the remaining
  repeats in the last. They don't follow later changes to the ending or the landing.
- It never changes or moves the ending, the landing, the phrases or the earlier clips, even one that
  has the same phrase. It's one step for Undo, and the page says what it added.
- It's refused if the phrase doesn't go into the rest a whole number of times, since anything else
  would cut the phrase, leave some of the rest or move the ending. It's also refused if the rest
  isn't a whole number of the ending's pulses, or if the lesson would pass 40 clips. The page says
  which, and nothing changes.

## Limits

- Two spellings that look alike but are encoded differently are two phrases.
- Rewording that makes the chosen ending uneven loses it, and the teacher chooses it again.
- A copy of the page from before there were repeats reads a new link or save without its repeats or
  its gap's phrase. So reload a tab that has been open since then.
- The browser keeps one lesson. A link is the only other copy, and Undo ends with a reload.
- On A4 or Letter paper, each syllable is whole and on one line in its tile. A line has fewer beats,
  on the screen too, where that keeps its letters at 6.6 points or more. They're smaller only when
  even one beat fills the line. At 9 to a beat, that can begin at about eight letters, five if
  they're all "m", or four of a script such as Tamil. The widest ten can be under 3 points.
- The playhead's panel holds each syllable whole, on screens from 320 pixels wide, by making a long
  one smaller. There "dhalaangu" is about 20 pixels high, and the widest ten letters are about 8.
- Letters aren't measured. Each is allowed a generous width, of at most 1.4 times the font's size. A
  syllable of wider ones, such as "ஔ" alone, can stick out. Only the Liberation fonts, which are as
  wide as Arial and Times, have been tried, and none for an Indian script.
- On a screen's timeline, a syllable still wraps if its tile can't hold it at 6.6 points.
- A saved lesson with an odd phrase, such as "ta;ka", opens, though a link to it is refused.

## The rules, and what's proved

An ending has three *statements*, with a gap after the first and the second. The *score* is the
clips and the chosen ending, laid out pulse by pulse.

These rules are proved of what the page works out, for every lesson. Showing it on the screen and
playing it on time are only tested, as "What's only tested" lists below. Nor is it proved that the
page never stops with an error.

- **Positions are exact.** The pulses of each subdivision fill a beat with nothing left over, and a
  position's fraction of a beat is never rounded. (beats.stet)
- **Every offered ending lands on the chosen point,** even between beats, and begins no earlier than
  the end of the clips. (fitting.stet, score.stet)
- **Statements use only the teacher's ticked phrases.** An offer has one phrase three times, or
  three whose lengths grow or shrink evenly. Its repeats are one of the two kinds above.
  (fitting.stet, ending.stet, lesson.stet)
- **Every such ending that fits is offered, once,** for the chosen subdivision, repeats and gaps. The
  least rest comes first, and then the fewest repeats. Each is rightly called Same, Growing or
  Shrinking. (fitting.stet, ending.stet)
- **The count of endings with no rest is exact,** and so is the least number of repeats that would
  leave no rest. Picking which endings to count, by shape and by **Repeats**, is only tested.
  (fitting.stet)
- **An ending is whole.** All three statements are in the score, pulse for pulse, with every repeat
  whole and rightly numbered. (ending.stet, passage.stet, score.stet)
- **Its two gaps are the same,** in length and in words. Each is silent, or says one of her phrases
  whole and is then silent. (ending.stet, score.stet)
- **An ending is never cut to fit.** If an edit takes away its room or one of its phrases, none of it
  is in the score until they're back. (score.stet)
- **The clips are whole, in order and end to end,** from the first beat, each with all its repeats.
  Clips that run on past the landing's cycle are cut off where that cycle ends. (score.stet)
- **The score has nothing else.** No pulse is added or doubled, and each is over before the next
  begins. (score.stet)
- **Each moment has the right syllable and hand count:** the pulse that's sounding then, if any, and
  the hand that the teacher entered for that beat. (score.stet)
- **No syllable is lost from the timeline.** Each pulse of the score is written once, where it
  begins, on a tile of its whole length. A tile that's at a line break hangs over the line's end,
  and there's room for it. That the letters fit in the tile is only tested. (sheet.stet)
- **No syllable is lost from the drum.** Each has one stroke, as it begins, and a pause has none.
  Each beat has its hand's sound unless the hand is still, and the bell rings once, on the landing.
  (cues.stet)
- **Each typed word or pause is one pulse,** in order, and there are no others. A phrase has at
  least one word, and every word has a letter in it. Any such phrase can be read, unless it or one
  of its words is too long. Splitting the text into words and pauses is only tested. Nothing checks
  that a word is a drum syllable, so "x3" is a pulse too. (phrase.stet)
- **A fill runs right up to the ending, and changes nothing else.** It only adds clips after the
  others, of the whole phrase at the ending's pulses to a beat, and all but the last have 16
  repeats. The ending starts and lands where it did. (filling.stet)
- **A fill is refused only when it can't be done,** and then nothing changes. That's when there's no
  rest before an ending that lands, the phrase isn't hers, or whole repeats of it can't fill the
  rest within 40 clips. (filling.stet)
- **An edit changes only what it's meant to.** That covers setting the tala, the landing or the
  ending, and each change to a phrase or a clip. A rewording also reaches the clips and the ending,
  and a shorter tala can move the landing. A refused edit changes nothing, and moving a clip loses
  none. (lesson.stet)

## What's checked as the page runs

- A lesson's limits are checked each time that it's read from storage or a link. So are its ending's
  repeats, and that each gap can hold its phrase.
- A link is also refused if it has a phrase that typing has never given, such as pauses alone or the
  syllable "ta;ka". A clip's rest is the one exception. It's proved that a link's every phrase goes
  through this check, and that one of pauses alone can't pass. The rest of the check is only tested.
- Storage doesn't get that second check, since a lesson that fails one is replaced whole. So one
  that was saved from such a link, before they were refused, still opens with its odd phrase, and
  can offer it. **Copy link** names that phrase, and gives no link until it's reworded or removed
  wherever it's used.
- Earlier versions of the page took "॥", "(", "ta—ta", "ta，ka", "ta‑ka" with U+2011 or an invisible
  mark for a syllable. A link or a save that has one opens with the same pulses and the same ending,
  and still gives a link. The phrase changes only when it's reworded. This is only tested.

## What's only tested

- Which marks in a typed phrase part two words, which are pauses and which can't be seen, and which
  word a refusal names. Every Unicode character is tried between two syllables.
- The controls: which edit each one makes, the new tala when a beat is added, removed or changed,
  and where the choices in the Ending tab go.
- Everything between the proofs and the screen: passing them the lesson, the filter by shape, the
  rest of the endings' order, their pages, the wording of fractions, formulas and gaps, drawing the
  tiles, the brackets under them, the marks where repeats begin, and the wheel.
- Playing: which stroke a syllable gets, where **Ending only** begins and that the playhead follows
  that, silencing the drum or the hands, and the clock. That uses floats to find which exact
  position has been reached, and tests check when each sound is sent. The drum is synthesized, and
  no person has listened to it.
- Saving, Undo, the notice of a save that can't be read, and that a sound lesson comes through a
  link unchanged. A tab reads the newest saved lesson before it changes it, but two that save within
  a few milliseconds can still lose a change. test/crash.mjs kills Chromium just after an edit,
  and checks that the edit is kept and that a link asks before it replaces it.
- When **Fill the rest** is shown, what it says, which reason it gives for a refusal, and that a fill
  is one step for Undo.
- Copying a link, and showing it when the browser won't.
- That each syllable's letters are on one line, and inside their tile or the playhead's panel.
  test/syllables.mjs looks at them in Chromium, at the widths of the paper and of each layout.

samples.tests has a plain model that counts a lesson out pulse by pulse. The score, the lines and the
clock are compared with it on generated lessons, and the page itself on one of 256 beats and 40 clips.
fitting.tests has another, which the list of endings and its order are compared with.
filling.tests has one that says a phrase until the ending begins, which fills are compared with.

## Where the brief was silent

- An ending lands when its last pulse ends. The landing itself belongs to the song, and has a bell.
- Each statement says one of her phrases as she wrote it. Phrases aren't joined or stretched.
- An ending that's shorter than the room is offered too, with the exact rest before it. Those that
  need no rest come first.
- A lesson has up to 32 beats in a cycle, 8 cycles, 20 phrases of 32 pulses, and 40 clips. A gap has
  up to 12 pulses. A chapu tala has one beat here for each of its counts.
- If the tala loses the landing's beat, the landing moves to the last one.
- The timeline follows the playhead until someone scrolls it by wheel, finger or key, or turns to
  the tabs when they're under it. **Play**, or moving the playhead, brings it back.

## The code

It's all in site/src. The rules have no vars or views: beats, phrase, tala, passage, ending, fitting,
lesson, score and filling. Nor do sheet, lettering and spiral, which do the layout, cues and
transport, which do the timing, and link. The state is in studio, player, typing and notice, the
sound is in speaker, the clipboard is in copier, and views/ draws it.

The page uses Stet's look, icons, tabs, menus, dialog, toasts, tooltips, shortcuts, sortable, undo
and pagination. It leaves these parts:

- **data_table,** apart from its pagination. The endings are buttons with a drawing in each, in one
  order that the rules decide, and have no columns to sort.
- **zoomable.** The timeline breaks into lines, as printed music does, so there's nothing to pan.
- **panes.** The side column has one useful width, and goes under the timeline on a phone.
- **combobox.** No list is long enough to search, so plain selects do.
