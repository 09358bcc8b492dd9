.hand-sign {
  fill: var(--hand, var(--skin));
  overflow: visible;
}

.hand-sign .lit,
.henna {
  fill: var(--hand-lit, var(--kumkum));
}

.hand-sign[data-hand="clap"] {
  fill: var(--hand-lit, var(--kumkum));
}

.hand-sign[data-hand="still"] {
  opacity: 0.35;
}

.hand-sign[data-hand="wave"] .whole-hand {
  transform: translate(46px, -4px) scale(-1, 1) rotate(-14deg) translate(-12px, 9px);
}

.motion {
  fill: none;
  stroke: var(--hand-lit, var(--kumkum));
  stroke-width: 2;
  stroke-linecap: round;
  stroke-linejoin: round;
}

.flame {
  fill: #ff9f1c;
}

.bowl {
  fill: var(--brass);
}
