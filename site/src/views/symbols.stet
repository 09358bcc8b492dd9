// The small drawings that are used all over the page.
import ../passage { Role }
import ../tala { Hand }

// The style sheet has a color for each of these.
pub fn tone_of(role: Role) -> Text {
  match role {
    :clip(id) => "clip-{id % 3}"
    :statement(number) => "statement-{number}"
    :gap => "gap"
  }
}

// A right hand from above. It's turned over for a wave, and a counting finger is lit.
pub view HandSign(hand: Hand, ...svg) {
  <svg class="hand-sign" viewBox="0 0 48 48" data-hand={hand.name} aria-hidden="true" ...>
    if hand == :clap {
      <path class="motion" d="M7 13 2 10M12 6 9 1.5M39 8l3-4M42 16l5-2"/>
    }
    if hand == :wave {
      <path class="motion" d="M8 8C3 13 2 20 3 26m-2.5-4L3 26l4-3"/>
    }
    <g class="whole-hand">
      <rect
        class.lit={hand == :thumb}
        x="9"
        y="22"
        width="5.6"
        height="19"
        rx="2.8"
        transform="rotate(-32 12 31)"
      />
      <rect class.lit={hand == :index} x="15" y="7" width="5" height="24" rx="2.5"/>
      <rect class.lit={hand == :middle} x="21" y="4" width="5" height="27" rx="2.5"/>
      <rect class.lit={hand == :ring} x="27" y="6.5" width="5" height="25" rx="2.5"/>
      <rect class.lit={hand == :little} x="33" y="12" width="4.6" height="20" rx="2.3"/>
      <path d="M15 26h22.6v8c0 7-4 11-11 11s-11.6-4-11.6-11z"/>
      if hand == :wave { <circle class="henna" cx="26.3" cy="35" r="4.5"/> }
    </g>
  </svg>
}

// The oil lamp that marks the landing point.
pub view Lamp(...svg) {
  <svg class="lamp" viewBox="0 0 24 24" aria-hidden="true" ...>
    <path class="flame" d="M12 0c1 3.5 4.5 5.5 4.5 9.3a4.5 4.5 0 0 1-9 0C7.5 6 11 4 12 0z"/>
    <path class="bowl" d="M2 15h20c-1 4.5-5 7-10 7s-9-2.5-10-7z"/>
  </svg>
}
