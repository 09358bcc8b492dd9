.timeline {
  padding: 0.25rem 1.25rem 1rem 0.75rem;
  overflow-x: clip;
  isolation: isolate;
}

.line {
  display: grid;
  grid-template-columns: 2.75rem 1fr;
  padding-top: 0.25rem;
  break-inside: avoid;
  scroll-margin-block: 0.5rem 4rem;
}

.line.opens-cycle {
  padding-top: 0.6rem;
}

.line.opens-cycle:not(:first-child) {
  border-top: 1px solid var(--border);
  margin-top: 0.25rem;
}

h2 {
  margin: 0;
  padding-right: 0.5rem;
  color: var(--muted-foreground);
  font: 0.65rem/1.3 var(--font-sans);
  text-align: center;
}

h2 b {
  display: block;
  color: var(--foreground);
  font: 1.5rem/1 var(--font-heading);
}

.staff {
  position: relative;
  grid-column: 2;
  height: 4.5rem;
}

.staff > * {
  position: absolute;
}

.count {
  top: 0;
  display: flex;
  gap: 0.25rem;
  height: 3.5rem;
  padding-left: 0.3rem;
  border-left: 1px solid var(--input);
  color: var(--muted-foreground);
  font-size: 0.72rem;
  line-height: 1.5rem;
  white-space: nowrap;
}

.count b {
  color: var(--foreground);
  font-size: 0.8rem;
}

.count :global(svg) {
  flex: none;
  width: 1.35rem;
  height: 1.35rem;
}

/* A crowded syllable is made smaller. If that isn't enough on a screen, it wraps. */
.tile {
  --fitting-size: calc((var(--share) * var(--line-width) - 1px) / var(--ems));
  top: 1.6rem;
  display: flex;
  align-items: center;
  justify-content: safe center;
  height: 1.9rem;
  border-right: 1px solid var(--card);
  border-radius: 4px;
  background: var(--tone-fill);
  color: var(--tone-text);
  font-size: clamp(0.55rem, var(--fitting-size), 0.85rem);
  font-weight: 600;
  line-height: 1;
  overflow-wrap: anywhere;
}

/* The page isn't told how wide the paper is, so this asks the line. */
@media print {
  .staff {
    --line-width: 100cqi;
    container-type: inline-size;
  }

  .tile {
    font-size: min(var(--fitting-size), 0.85rem);
    white-space: nowrap;
  }
}

.tile.pause,
.tile.continued {
  background: color-mix(in srgb, var(--tone-fill) 45%, transparent);
  color: var(--tone);
}

.tile.overrun {
  background: repeating-linear-gradient(135deg, var(--destructive-soft) 0 4px, var(--card) 4px 8px);
  color: var(--destructive);
}

.count,
.tile {
  cursor: pointer;
}

@media screen {
  .count.now {
    --glow: color-mix(in srgb, var(--gold) 33.33%, transparent);
    background: linear-gradient(to right in srgb, var(--glow), transparent);
    color: var(--foreground);
  }

  .tile.now {
    background: var(--foreground);
    color: var(--card);
  }
}

.playhead {
  z-index: 1;
  top: 0;
  height: 3.8rem;
  border-left: 2px solid var(--kumkum);
  margin-left: -1px;
  pointer-events: none;
}

.band {
  top: 1.6rem;
  height: 2.9rem;
  padding: 2rem 3px 0 0;
  color: var(--tone);
  font-size: 0.68rem;
  line-height: 0.85rem;
  pointer-events: none;
}

.band span {
  display: block;
  overflow: hidden;
  border-top: 2px solid;
  text-overflow: ellipsis;
  white-space: nowrap;
}

.band[data-tone="gap"] span,
.band[data-tone="rest"] span {
  border-top-style: dotted;
  text-align: center;
}

/* This is a border, so that it prints even without backgrounds. It stands over the tiles. */
.band.opens-repeat::before {
  content: "";
  position: absolute;
  z-index: 1;
  inset: -0.15rem auto 0.1rem -1px;
  border-left: 2px solid var(--foreground);
}

.band.opens-repeat span {
  padding-left: 0.25rem;
}

/* The song is a wavy line of melody, where the drum has tiles. */
.band[data-tone="song"]::before {
  content: "";
  position: absolute;
  inset: 0 0 1rem;
  background: var(--brass);
  mask: url("./melody.svg") left center / 60px 100% repeat-x;
}

.landing {
  top: 1.3rem;
  height: 2.6rem;
  border-left: 3px solid var(--brass);
  margin-left: -1px;
  pointer-events: none;
}

.landing :global(svg) {
  position: absolute;
  top: 0.3rem;
  left: 0;
  width: 1.9rem;
  height: 1.9rem;
  padding: 0.15rem;
  border-radius: 0 50% 50% 0;
  background: var(--maroon);
}

/* The stage stays at the top of the window here. */
@media screen and (width < 1000px) and (height >= 600px) {
  .line {
    scroll-margin-top: 17rem;
  }
}

@media (width < 600px) {
  .timeline {
    padding-inline: 0.6rem;
  }

  .line {
    display: block;
  }

  h2 {
    margin-bottom: 0.3rem;
    font-size: 0.8rem;
    text-align: left;
  }

  h2 b {
    display: inline;
    font: inherit;
  }
}

@media screen and (width >= 1550px) and (height >= 880px) {
  .timeline {
    zoom: 1.18;
  }
}
