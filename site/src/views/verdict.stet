// Says where the chosen ending starts and lands, or else why there's none on the timeline.
import ../beats { length_text, position_text }
import ../fitting { Offer }
import ../studio

fn position(at: Int) -> Text { position_text(at, studio.lesson.tala.size) }

pub view Verdict() {
  live is_well =
    studio.standing is :lands(_) or (studio.standing is :unchosen and studio.room.length() >= 0)

  <div class="verdict" class.trouble={not @is_well} role="status">
    if studio.room.length() < 0 {
      <h2>"The clips run past the landing"</h2>
      <p>"They go {length_text(-studio.room.length())} too far. Shorten them, or land later."</p>
    } else {
      match studio.standing {
        :lands(offer) => <Landed offer={offer}/>
        :unchosen => {
          <h2>"No ending yet"</h2>
          <p>
            "The song returns at {position(studio.room.landing)}. Choose an ending to get there."
          </p>
        }
        :too_long(by) => {
          <h2>"Your ending no longer fits"</h2>
          <p>
            "It needs {length_text(by)} more room. Shorten the clips, land later or choose another."
          </p>
        }
        :phrase_gone => {
          <h2>"Your ending has lost a phrase"</h2>
          <p>
            "One of its phrases was changed, removed or unticked. Undo that, or choose another ending."
          </p>
        }
      }
    }
  </div>
}

view Landed(offer: Offer) {
  live ending = offer.ending

  <h2>"{@ending.formula()} = {@ending.size()} pulses"</h2>
  <p>
    "At {@ending.nadai.per_beat} to a beat, that is {length_text(@ending.length())}. Start at "
    <b>{position(offer.start)}</b>
    " to land on "
    <b>{position(studio.room.landing)}</b>
    "."
  </p>
  if @ending.gap_words() is some(words) { <p>"Each gap is “{words}”."</p> }
}
