// Explains the page and its words to someone who's new to either.
import widgets/dialog
import widgets/shortcuts
import ../keys

const glossary: List<(Text, Text)> = [
  ("Tala", "The repeating cycle of beats, counted with claps, waves and fingers."),
  ("Pulse", "An equal part of a beat. Each syllable takes one, and so does each comma."),
  (
    "Phrase",
    "Syllables with spaces between them, so “takadimi” is one pulse. A dash is never a pause, and nor is a bar line. For a pause, write a comma.",
  ),
  ("Clip", "A phrase that's repeated at one subdivision, or nadai, on the way to the ending."),
  (
    "Ending",
    "A mora: one phrase three times, or three that grow or shrink evenly, with equal gaps.",
  ),
  ("5 (2) 5 (2) 5", "Three phrases of five pulses, with gaps of two."),
  (
    "Repeats",
    "The most times that a statement may say its phrase, with no gap between. All three say theirs equally often, or one phrase is said 1, 2, 3 or 2, 3, 4 times, or in reverse.",
  ),
  ("5 (3) 5×2 (3) 5×3", "One phrase of five pulses, said once, twice and three times."),
  (
    "Gaps say",
    "Any phrase of up to 12 pulses, ticked or not. Each gap begins with all of it and is then silent, so “tam” in a gap of 3 is “tam , ,”.",
  ),
  (
    "Fill the rest",
    "Keeps time until the ending begins. In the Clips tab, pick a phrase that goes evenly into the rest before your ending. It's added as ordinary clips, at the ending's pulses to a beat.",
  ),
  ("Landing", "The eduppu, where the song returns. The ending's last pulse runs right up to it."),
]

pub view Help(on.close) {
  <dialog.Dialog aria-label="How it works" on.close={on.close()}>
    <h2 tabindex="-1" autofocus>"How it works"</h2>
    <p>
      "Set the tala, write your phrases and arrange some clips. Then say where the song returns. The page counts backward from there, and lists the endings that fit. To practice one, loop it, and silence the drum when you can say it alone."
    </p>
    <dl class="glossary">
      for (word, meaning) in glossary key word { <dt>{word}</dt> <dd>{meaning}</dd> }
    </dl>
    <h3>"Keys"</h3>
    <shortcuts.Sheet commands={keys.commands}/>
    <footer><button class="primary" on.click={on.close()}>"Close"</button></footer>
  </dialog.Dialog>
}
