.wheel {
  display: block;
  width: 100%;
}

polyline {
  fill: none;
  stroke: var(--tone-glow);
}

.track {
  stroke: #ffffff14;
}

.song {
  stroke: var(--brass);
  stroke-width: 2;
  stroke-dasharray: 0 5;
  stroke-linecap: round;
}

.spoke line {
  stroke: #ffffff2b;
}

.spoke circle {
  fill: none;
}

.spoke text {
  fill: #d9bdb0;
  font-size: 10px;
  dominant-baseline: central;
  text-anchor: middle;
}

.spoke.clap circle {
  stroke: var(--brass);
}

.spoke.now circle {
  fill: var(--gold);
}

.spoke.now text {
  fill: #34090f;
  font-weight: 700;
}

.niche {
  fill: #2e0912;
  stroke: var(--brass);
}

.bead {
  fill: white;
  stroke: #2e0912;
  stroke-width: 1.5;
}
