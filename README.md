# Landing on the Beat

This page is for teachers and students of South Indian percussion. A drummer closes a passage by
saying a phrase three times, so that it ends exactly where the song returns. The page counts
backward from that point, lists the endings that fit, and plays one beside the hand counts.

It runs in the browser, with no server. It's written in Stet, whose pages are experimental.

    stet run --watch    # serves it at http://127.0.0.1:8080, with Node 22.15 or later
    stet test           # some tests need Chromium, and --scripts adds those in test/
    stet prove
    stet release        # writes the site to site/dist

## The words it uses

- A *tala* is a repeating cycle of beats. Each beat has a *hand count*, such as a clap or a wave.
- A *pulse* is an equal part of a beat, and holds one syllable or one pause. A *phrase* is a row of
  pulses, so "ta di gi na tom" has five.
- A *clip* repeats a phrase or a silence. Clips lead up to the ending, each at its own speed.
- An *ending*, or mora, has three *statements*, with a *gap* after the first and the second.
  `5 (3) 7 (3) 9` means statements of 5, 7 and 9 pulses, with gaps of 3. `5×2` is a phrase of 5
  that's said twice.
- The *landing* is where the song returns. The *room* is the time from the end of the clips to the
  landing, and the *rest* is the part of it before the ending begins.
- A *lesson* is all that the teacher has entered.

## Make an ending

The page opens on a finished lesson, which **Play** will play. These steps make a new one.

1. Open **Lessons**, and pick **An empty lesson**.
2. Under **Tala**, pick **Misra chapu**, which has seven beats. You could also enter your own hand
   count for each beat.
3. Under **Phrases**, add "ta di gi na tom" and "ta ka". Untick "ta ka", since statements use only
   the ticked phrases.
4. Under **Ending**, set **Cycle** to 3 and **Past the beat** to + 1/2, and pick 2 pulses to a beat.
   The page says "7 endings fit in 14 1/2 beats, after a rest."
5. Choose `5 (3) 5 (3) 5`. The page says "At 2 to a beat, that is 10 1/2 beats. Start at cycle 1,
   beat 5 to land on cycle 3, beat 1 + 1/2."
6. Under **Clips**, pick "ta ka" beside **Fill the rest**, and press that button. The page says
   "Added 1 clip of “ta ka” at 2 to a beat, × 4."

Press **Play** to hear it, or step through its pulses with the arrow keys. To practice, turn on
**Ending only** and **Loop**, and silence the drum once you can say it alone. **Print** makes a
practice sheet, and **Copy link** puts the whole lesson in a link for your students.

## What's proved

These rules are proved of what the page works out, for every lesson. Showing that on the screen and
playing it on time are only tested. Nor is it proved that the page never stops with an error.

- **Positions are exact.** At every speed, the pulses fill a beat with nothing left over, and a
  fraction of a beat is never rounded. (beats.stet)
- **Every offered ending lands on the chosen point,** even between beats. Its last pulse ends there,
  and its first begins no earlier than the end of the clips. (fitting.stet, score.stet)
- **Statements say only the ticked phrases,** never joined or stretched. An ending has one phrase
  three times, or three whose lengths grow or shrink evenly. Either each statement says its phrase
  equally often, as in `5×2 (3) 6×2 (3) 7×2`, or one phrase is said 1, 2, 3 or 2, 3, 4 times, or in
  reverse. (fitting.stet, ending.stet, lesson.stet)
- **Every such ending that fits is offered, once,** for the chosen speed, repeats and gaps, even if
  it leaves a rest or sounds like another. The least rest comes first, and then the fewest repeats
  in all. Each is called Same, Growing or Shrinking by its statements' whole lengths.
  (fitting.stet, ending.stet)
- **The count of endings with no rest is exact,** and so is the least number of repeats that would
  leave no rest. Picking which endings to count, by shape and by **Repeats**, is only tested.
  (fitting.stet)
- **An ending's two gaps are the same.** Each is silent, or says one of the teacher's phrases whole
  and is then silent, so "tam" in a gap of 3 is "tam , ,". A gap that's shorter than its phrase is
  never offered. (ending.stet, score.stet)
- **An ending is whole or absent.** Every repeat is there and rightly numbered, with no gap between
  repeats. If an edit takes away its room or one of its phrases, none of it is there until they're
  back. (ending.stet, passage.stet, score.stet)
- **The clips are whole, in order and end to end,** from the first beat. Those that run on past the
  landing's cycle are cut off where that cycle ends. (score.stet)
- **Each moment has the right syllable and hand count.** No pulse is added or doubled, and each is
  over before the next begins. (score.stet)
- **No syllable is lost from the timeline.** Each pulse is written once, where it begins, on a tile
  of its whole length. A tile at a line break has room to hang over the line's end. (sheet.stet)
- **No syllable is lost from the drum.** Each has one stroke, as it begins, and a pause has none.
  Each beat has its hand's sound unless the hand is still, and a bell rings once, on the landing.
  (cues.stet)
- **Each typed word or pause is one pulse,** in order, and there are no others. A phrase is read just
  when it has a word, every word has a letter, and nothing is too long. So "takadimi" and "x3" are
  each one pulse, while "(", "_" and "3" are refused, since they may or may not mean a pause.
  Splitting the text into words and pauses is only tested. (phrase.stet)
- **Fill the rest runs right up to the ending, and changes nothing else.** It adds clips of any one
  phrase after the others, at the chosen ending's speed. All but the last have 16 repeats.
  (filling.stet)
- **A fill is refused only when it can't be done.** That's when there's no rest before an ending
  that lands, the phrase isn't in the lesson, or whole repeats of it can't fill the rest exactly in
  the clips that are left. (filling.stet)
- **An edit changes only what it's meant to,** and a refused edit or fill changes nothing. That
  covers the tala, the landing, the ending, and each change to a phrase or a clip. Moving a clip
  loses none, and if the tala loses the landing's beat, the landing moves to the last one.
  (lesson.stet, filling.stet)
- **Rewording a phrase reaches its clips, and every repeat and gap that says it.** The gaps keep
  their length. If the new words would make the statements uneven or wouldn't fit the gap, that
  part keeps the old words, so the ending has lost a phrase. (lesson.stet, ending.stet)
- **A link brings in no phrase of pauses alone,** except for a silent clip. Every other phrase in it
  goes through the check for odd phrases, the rest of which is only tested. (link.stet, phrase.stet)

## What's only tested

Everything between the proofs and the screen is only tested. That's which edit each control makes,
passing the lesson to the rules, the list's filter and pages, the wording, the drawing, and whether
letters fit where they're drawn. So are the rules in this section.

Slow, plain models in samples.tests, fitting.tests and filling.tests check the timeline, the clock,
the list of endings and fills on generated lessons. The page itself is tried on the largest lesson.
Two scripts in test/ use Chromium to look at each syllable's letters, and to kill the browser just
after an edit.

### Typing a phrase

- Spaces part syllables. A comma or a dot is a pause of one pulse, and a semicolon is two.
- A dash is never a pause. Unicode's dash punctuation, the minus sign, and the bar lines "|", "।"
  and "॥" part two syllables and take no time.
- The full-width "，", "．", "；" and "｜" do what their plain forms do, and a mark that can't be seen
  isn't a pulse. Every Unicode character is tried between two syllables.
- A refusal names the word at fault. A half-typed phrase is kept until the browser's tab is closed.

### The list of endings

- **Repeats** is the most times that a statement may say its phrase. When nothing listed fills the
  room, the page names the least number that would, if there is one.
- **Gaps say** is nothing, or any phrase that a gap can hold, ticked or not. It follows its phrase
  when that's reworded, except as "Limits" says. It goes back to nothing once the phrase is gone or
  too long. A gap's words are given beside the formula, which keeps its numbers.
- Endings with the same rest and repeats go by Same, Growing and Shrinking, then by the shortest
  gap, and then by the order of the phrases.
- An offer that says one phrase once in all three statements reads "Each statement: …".
- Changing what's listed never changes the chosen ending. After a reload, or when an Undo or a link
  changes the ending or brings back its gap's phrase, the choices go to where it's listed.
  **Repeats** and the longest gap are only ever raised for that.

### Filling the rest

**Fill the rest** is shown only while the chosen ending lands and has a rest before it, and names
that rest's length. It says what it added, or why it can't. A fill is one step for Undo. Its clips
are ordinary ones, and don't follow later changes to the ending or the landing.

### Playing

- The playhead shows each syllable beside its hand count, and counts a statement's repeats. The
  timeline and the printout mark where each repeat begins.
- The playhead waits at **Ending only**'s start after you turn that on, go back to the start in any
  way, or play to the end. It then follows that start through any edit, Undo or Redo. Anywhere else,
  an edit leaves it where it is.
- The timeline follows the playhead until someone scrolls it by wheel, finger or key, or turns to
  the tabs when they're under it. **Play**, or moving the playhead, brings it back, except as
  "Limits" says.
- The clock uses floats, but only to find which exact position has been reached. Tests check when
  each sound is sent, which stroke a syllable gets, and silencing the drum or the hands.

### Saves and links

- The browser keeps the lesson at every change, even through a crash, and each change can be undone.
  A tab reads the newest save before it changes it.
- A lesson comes through a link unchanged. If the browser won't copy the link, the page shows it,
  selected, to copy by hand.
- A link or an example asks before it replaces your own work. What a crash took comes back a moment
  after the page opens, so they wait for that. After five seconds, they ask in any case.
- A lesson's limits, its ending's repeats, and that each gap can hold its phrase are checked every
  time that it's read from a save or a link.
- A link is also refused if it has an odd phrase, which typing has never given, such as "ta;ka". A
  save that has one still opens, and can offer it. **Copy link** then names that phrase, and gives
  no link until it's reworded or removed wherever it's used.
- Earlier versions took "॥", "(", "ta—ta", "ta，ka", "ta‑ka" with U+2011 or an invisible mark for a
  syllable. A link or a save that has one keeps its pulses and its ending, and still gives a link.
  The phrase changes only when it's reworded.
- If the save can't be read, the page opens on what an earlier version saved, or else on an example.
  A notice says so until it's dismissed. It's shown at each visit until there's a new save, and in
  an open tab that finds such a save. A new save first copies the unread text to "lesson.unread",
  and never touches an earlier version's.
- A link's lesson is saved once it has opened. In every tab where that notice still shows, it then
  says that the link was opened in the lost lesson's place.

## Limits

A lesson has up to 8 cycles of 32 beats, 20 phrases, and 40 clips of 16 repeats. A phrase has up to
32 pulses, and a syllable 10 letters. A beat has 2 to 9 pulses. A gap has up to 12 pulses. A
statement says its phrase up to 4 times, so it may pass 32 pulses. A chapu tala has one beat here for
each of its counts.

### Editing

- Two spellings that look alike but are encoded differently are two phrases.
- Rewording 5, 7 and 9 to 6, 8 and 10 loses the chosen ending, which has to be chosen again.
- **Gaps say** can go back to nothing when its phrase is reworded, if the chosen ending's statements
  say that phrase too.
- A half-typed rewording comes back if its phrase goes and is added again.
- **Fill the rest** is offered where no phrase can succeed, and advises a longer phrase at 40 clips.

### Keeping a lesson

- The browser keeps one lesson. A link is the only other copy, and Undo ends with a reload.
- Two tabs that save within a few milliseconds can lose a change.
- A reload during "Replace your lesson?" drops the link. A mark stuck to a link's end gets it
  refused.
- A copy of the page from before there were repeats reads a new link or save without its repeats or
  its gap's phrase. So reload a tab that has been open since then.

### Seeing and hearing

- Only Chromium has been tried. The drum is synthesized, and no person has listened to it.
- After the timeline's scroll bar is dragged, the playhead isn't brought back until it reaches
  another line.
- The first step back after **Pause** goes to the start of the pulse that's shown.
- With forced colors, the chosen offer's formula and the buttons that are on can hardly be read.
- On A4 or Letter paper, each syllable is whole and on one line in its tile. A line has fewer beats,
  on the screen too, where that keeps its letters at 6.6 points or more. They're smaller only when
  even one beat fills the line. At 9 to a beat, that can begin at about eight letters, five if
  they're all "m", or four of a script such as Tamil. The widest ten can be under 3 points. On a
  screen, a syllable wraps if its tile can't hold it at 6.6 points.
- The playhead's panel holds each syllable whole, on screens from 320 pixels wide, by making a long
  one smaller. There "dhalaangu" is about 20 pixels high, and the widest ten letters are about 8. A
  long phrase makes the panel taller on a phone.
- Letters aren't measured. Each is allowed at most 1.4 times the font's size, so a wider one, such
  as "ஔ", can stick out. Only the Liberation fonts, which are as wide as Arial and Times, have been
  tried, and none for an Indian script.

## The code

It's all in site/src, where app.stet is the page and views/ draws its parts. These files have no
vars or views:

- beats, phrase, tala, passage, ending, fitting, lesson, score and filling have the rules.
- spacing decides how many beats go on a line, and sheet breaks the lines. lettering estimates a
  syllable's width, and spiral lays out the wheel.
- cues and transport do the timing, link reads and writes links, and examples has the lessons.

These hold the state, or reach the browser:

- studio has the open lesson and Undo. saving keeps the lesson in the browser, recovery waits for
  what a crash took, and notice tells of a save that can't be read.
- sharing opens links and examples, and copies links through copier.
- choices has what's picked above the list of endings, and typing has the half-typed phrases.
- player moves the playhead, speaker makes the sound, and keys has the shortcuts.

The tests are beside the files that they test, and share helpers.tests and samples.tests.

The page uses Stet's look, icons, tabs, menus, dialog, toasts, tooltips, shortcuts, sortable, undo
and pagination. It leaves these parts:

- **data_table** is left, apart from its pagination. The endings are buttons with a drawing in each,
  in one order that the rules decide, and have no columns to sort.
- **zoomable** has nothing to pan, since the timeline breaks into lines as printed music does.
- **panes** isn't needed, since the side column has one useful width, and goes under the timeline on
  a phone.
- **combobox** isn't needed, since no list is long enough to search.
