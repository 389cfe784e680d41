.diagram {
  flex: 1;
  min-height: 220px;
  overflow: hidden auto;
  container-type: inline-size;
}

.sheet {
  /* A lane is where a party's line is. A deed is the label on that line, and wires end at its edge. */
  --shop: 6.5rem;
  --gateway: 53cqw;
  --bank: calc(100cqw - 5rem);
  --deed: 7.75rem;
  --top: 0.4rem;
  --first-track: 1.15rem;
  --track-gap: min(0.65rem, 3.25rem / var(--tracks));
  position: relative;
  min-height: 100%;
  padding: var(--top) 0;
}

[data-lane="shop"] { left: var(--shop); }
[data-lane="gateway"] { left: var(--gateway); }
[data-lane="bank"] { left: var(--bank); }

/* Wires and captions fill the gap between two lanes. */
[data-from="shop"], [data-to="shop"] { --left: var(--shop); --right: var(--gateway); }
[data-from="bank"], [data-to="bank"] { --left: var(--gateway); --right: var(--bank); }

.wire, .caption {
  position: absolute;
  left: calc(var(--left) + var(--deed) / 2);
  width: calc(var(--right) - var(--left) - var(--deed));
}

.lifeline { position: absolute; inset-block: 0; margin-left: -1px; border-left: 2px solid var(--border); }

/* Every wire is drawn from left to right, and those that go the other way are mirrored. */
.wire {
  --line: 2px solid var(--ink);
  --ink: light-dark(#615d55, #b5b0a5);
  --bend: 0.5rem;
  --drop: 7px;
  --track-x: calc(var(--first-track) + var(--track) * var(--track-gap));
  top: calc(var(--top) + (var(--sent) - 0.5) * var(--row));
  height: calc((var(--ends) - var(--sent)) * var(--row));
  z-index: 1;
  pointer-events: none;
}

.wire[data-to="shop"], .wire[data-from="bank"] { scale: -1 1; }
.wire.notice { --ink: light-dark(#8146c4, #c7a2f5); --line: 2px dashed var(--ink); }
.wire.lost { --ink: var(--bad); }
.wire.ahead :is(.down, .across) { opacity: 0.18; }

/* A wire leaves a little below the middle of its row, clear of the arrow that arrives there. */
.down, .trail {
  position: absolute;
  top: var(--drop);
  left: -0.4rem;
  width: calc(var(--track-x) + 0.4rem);
  border-top: var(--line);
  border-right: var(--line);
  border-top-right-radius: var(--bend);
}

.down { height: calc(100% - var(--bend) - var(--drop)); }

.across {
  position: absolute;
  inset: auto 3px -1px calc(var(--track-x) - 2px);
  height: calc(var(--bend) + 1px);
  border-bottom: var(--line);
  border-left: var(--line);
  border-bottom-left-radius: var(--bend);
}

.across::after {
  content: "";
  position: absolute;
  inset: auto -2px -6px auto;
  width: 10px;
  height: 10px;
  background: var(--ink);
  clip-path: polygon(0 0, 100% 50%, 0 100%);
}

.lost .across { right: 13%; }

.lost .across::after {
  inset: auto -8px -8px auto;
  width: 14px;
  height: 14px;
  clip-path: polygon(14% 0, 50% 36%, 86% 0, 100% 14%, 64% 50%, 100% 86%, 86% 100%, 50% 64%, 14% 100%, 0 86%, 36% 50%, 0 14%);
}

/* A message in flight is a dot at the end of the part of its wire that it has traveled. */
.trail { height: calc((var(--now) - var(--sent) + 0.45) * var(--row) - var(--drop)); }

.trail::after {
  content: "";
  position: absolute;
  inset: auto -6px -4px auto;
  width: 10px;
  height: 10px;
  border-radius: 50%;
  background: var(--ink);
}

ol { margin: 0; padding: 0; list-style: none; }
li { margin: 0; }
button { position: relative; display: block; width: 100%; height: var(--row); border-radius: 0; outline-offset: -2px; }
button:hover { background: color-mix(in srgb, var(--highlight) 40%, transparent); }
button[aria-current="step"] { background: color-mix(in srgb, var(--highlight) 85%, transparent); }
li.ahead :is(.count, .caption) { opacity: 0.4; }
li.ahead .deed { border-color: var(--border); background: var(--card); color: color-mix(in srgb, var(--tone) 45%, var(--card)); }
.count, .deed { position: absolute; top: 50%; translate: 0 -50%; }
.count { left: 0; width: 1.9rem; color: var(--muted-foreground); font-size: 0.75rem; text-align: right; }

.deed {
  z-index: 2;
  width: var(--deed);
  margin-left: calc(var(--deed) / -2);
  padding: 0.2rem 0;
  border: 1px solid color-mix(in srgb, var(--tone) 45%, transparent);
  border-radius: 1rem;
  background: var(--tint);
  color: var(--tone);
  font-size: 0.8rem;
  font-weight: 600;
  text-align: center;
  white-space: nowrap;
}

.caption {
  z-index: 2;
  inset-block: 0;
  display: grid;
  place-content: center;
  gap: 0.2rem;
  font-size: 0.8rem;
  line-height: 1.15;
  text-align: center;
  white-space: nowrap;
}

.caption b { font-weight: 600; }
.caption span { color: var(--muted-foreground); }
.caption.lost > * { color: var(--bad); }

/* The flag goes in whichever gap the row's caption has left free. */
.flag {
  position: absolute;
  z-index: 2;
  top: 50%;
  left: calc((var(--gateway) + var(--bank)) / 2);
  translate: -50% -50%;
  padding: 0.15rem 0.55rem;
  border-radius: 0.3rem;
  background: var(--bad);
  color: var(--card);
  font-size: 0.72rem;
  font-weight: 700;
  white-space: nowrap;
}

.caption:is([data-from="bank"], [data-to="bank"]) ~ .flag { left: calc((var(--shop) + var(--gateway)) / 2); }

/* From one party's viewpoint, what it has sent fades into the network. */
.leaving :is(.across, .trail) { display: none; }
.wire.leaving .down { height: 1.5rem; opacity: 1; mask: linear-gradient(black 30%, transparent); }

@media (prefers-reduced-motion: no-preference) {
  .trail { transition: height 0.35s ease-out; }
  .wire.current .across { animation: arrive 0.4s ease-out; }
}

@keyframes arrive {
  from { right: calc(100% - var(--track-x) - 1rem); }
}

@media (width < 66rem) {
  .diagram { flex: none; height: 36svh; }
}

/* A phone has no room for the deeds' words, so each becomes a dot. */
@container (width < 42rem) {
  .sheet { --shop: 2.3rem; --gateway: 56cqw; --bank: calc(100cqw - 1rem); --deed: 0.9rem; --first-track: 0.75rem; --track-gap: min(0.4rem, 1.4rem / var(--tracks)); }
  .deed { height: var(--deed); padding: 0; background: var(--tone); font-size: 0; }
  .caption { font-size: 0.7rem; }
  .count { width: 1.4rem; }
}
