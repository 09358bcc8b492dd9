.stage {
  --hand: #c99c78;
  --hand-lit: var(--gold);
  display: grid;
  grid-template: "dial speech" 1fr "dial controls" auto / 13rem minmax(0, 1fr);
  gap: 0.5rem 1.25rem;
  flex: none;
  padding: 0.6rem 1.1rem 0.6rem 0.75rem;
  border-radius: 13px;
  background:
    radial-gradient(circle, #ffffff12 1px, transparent 1.5px) 0 0 / 18px 18px,
    linear-gradient(110deg, #2e0912, var(--maroon) 45%, #5b1420);
  color: var(--cream);
  transition: box-shadow 0.9s;
}

.stage.landed {
  box-shadow: inset 0 0 70px #ffab2e66;
  transition-duration: 0.05s;
}

p {
  margin: 0;
}

.dial {
  position: relative;
  grid-area: dial;
  aspect-ratio: 1;
}

.hand-count {
  position: absolute;
  inset: 31%;
  font-size: 0.8rem;
  text-align: center;
  white-space: nowrap;
  animation: strike 0.16s ease-out;
}

.hand-count :global(svg) {
  display: block;
  width: 72%;
  height: 72%;
  margin-inline: auto;
}

.speech {
  display: flex;
  grid-area: speech;
  align-items: center;
  gap: 1.25rem;
  min-width: 0;
  container-type: inline-size;
}

/* A long syllable is made smaller to fit its room, and keeps its height so that nothing jumps. */
.syllable {
  --full-size: 4.5rem;
  --room: max(55cqi, 100cqi - 11rem);
  display: flex;
  flex: none;
  align-items: center;
  justify-content: center;
  min-width: calc(2.1 * var(--full-size));
  height: calc(1.3 * var(--full-size));
  color: var(--tone-glow);
  font: 700 min(var(--full-size), var(--room) / var(--ems)) / 1 var(--font-heading);
  white-space: nowrap;
  animation: strike 0.12s ease-out;
}

.syllable :global(svg) {
  width: 1.1em;
  height: 1.1em;
  filter: drop-shadow(0 0 14px #ff9f1c);
}

.context {
  flex: 1;
  min-width: 0;
  container-type: inline-size;
}

.doing {
  color: var(--tone-glow);
  font-weight: 600;
}

.words {
  min-height: 1.5em;
  color: #d9bdb0;
  font: 1.55rem/1.5 var(--font-heading);
}

.words:has(:nth-child(13)) {
  font-size: 1rem;
}

.word {
  font-size: min(1em, 100cqi / var(--ems));
  white-space: nowrap;
}

.words .now {
  color: white;
  text-shadow: 0 0 12px var(--tone-glow), 0 0 1px white;
}

.position {
  color: #d9bdb0;
  font-variant-numeric: tabular-nums;
}

.controls {
  display: flex;
  flex-wrap: wrap;
  grid-area: controls;
  align-items: center;
  gap: 0.35rem;
  padding-bottom: 0.5rem;
}

button {
  border-color: #ffffff38;
  background: #ffffff0d;
  color: var(--cream);
}

button:hover {
  background: #ffffff26;
}

button[aria-pressed="true"] {
  border-color: var(--gold);
  background: color-mix(in srgb, var(--gold) 16.9%, transparent);
  color: #ffd977;
}

button.play {
  width: 5.75rem;
  border-color: transparent;
  background: var(--gold);
  color: #34090f;
  font-weight: 700;
}

.tempo {
  display: flex;
  flex: 1 1 9rem;
  align-items: center;
  gap: 0.5rem;
  margin-left: 0.4rem;
  color: inherit;
  font-variant-numeric: tabular-nums;
  white-space: nowrap;
}

.tempo input {
  flex: 1;
  width: 0;
  min-width: 0;
  --primary: var(--gold);
  --ring: var(--gold);
}

.tempo span {
  width: 3.6rem;
}

@keyframes strike {
  from { scale: 1.14 }
}

@media (prefers-reduced-motion: reduce) {
  .hand-count,
  .syllable {
    animation: none;
  }
}

@media (width < 1180px) {
  .stage {
    grid-template: "dial speech" 1fr "controls controls" auto / 10rem minmax(0, 1fr);
    gap: 0.5rem 0.75rem;
  }

  .syllable {
    --full-size: 3rem;
  }

  .words {
    font-size: 1.15rem;
  }

  .controls {
    padding-bottom: 0;
  }
}

@media screen and (width < 1000px) and (height >= 600px) {
  .stage {
    position: sticky;
    top: 0;
    z-index: 1;
  }
}

@media (width < 600px) {
  .stage {
    grid-template-columns: 9rem minmax(0, 1fr);
    row-gap: 0.25rem;
    padding: 0.4rem 0.6rem;
  }

  .hand-count {
    font-size: 0.65rem;
  }

  .controls {
    gap: 0.2rem;
  }

  .speech {
    flex-direction: column;
    align-items: start;
    justify-content: center;
    gap: 0;
    font-size: 0.75rem;
  }

  /* It grows a little as it's struck. */
  .syllable {
    --room: 94cqi;
    justify-content: start;
  }

  .context {
    flex: none;
    align-self: stretch;
  }

  .words {
    font-size: 1rem;
  }
}
