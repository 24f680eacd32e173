.strips {
  display: grid;
  grid-template-columns: repeat(var(--columns), minmax(0, 4.5rem));
  justify-content: center;
  gap: 0.5rem 0;
  margin: 0;
  padding: 0;
  list-style: none;
}

.strip {
  position: relative;
  display: grid;
  justify-items: center;
  gap: 0.3rem;
  margin: 0;
  padding-top: 0.3rem;
  border-inline: 1px solid #151312;
  background: #ffffff0d;
}

.number { color: var(--muted-foreground); font-size: 0.75rem; line-height: 1.3; text-align: center }
[data-hue] .number { color: var(--foreground); font-weight: 600 }

/* The knob is the pan, so the two sides of a pair point away from each other. */
.knob {
  width: 1rem;
  height: 1rem;
  border-radius: 50%;
  background: linear-gradient(var(--tape, #777) 0 0) top / 2px 55% no-repeat, #4a4541;
  box-shadow: 0 0 0 1px #000;
  transition: rotate 250ms;
}

[data-form="left"] .knob { rotate: -120deg }
[data-form="right"] .knob { rotate: 120deg }

.track { position: relative; width: 3px; height: 2.25rem; margin-block: 0.35rem; border-radius: 2px; background: #000 }

.fader {
  position: absolute;
  bottom: calc(var(--level) * 1% - 0.35rem);
  left: -0.45rem;
  width: calc(0.9rem + 3px);
  height: 0.7rem;
  border-radius: 2px;
  background: linear-gradient(#0008 0 0) center / 100% 1px no-repeat, var(--tape, #57514c);
  box-shadow: 0 2px 3px #000a;
  transition: bottom 250ms, background-color 250ms;
}

.tape {
  display: flex;
  justify-content: center;
  align-items: end;
  width: 100%;
  height: 6.25rem;
  padding-block: 0.35rem;
  background: var(--tape, #ffffff0a);
  color: #1b1917;
  transition: background-color 250ms;
}

.tape span {
  max-height: 100%;
  overflow: hidden;
  font: 700 0.8125rem / 1.3 var(--font-tape);
  text-overflow: ellipsis;
  white-space: nowrap;
  writing-mode: vertical-rl;
  rotate: 180deg;
}

/* A pair shares one piece of tape, and a bar links its two numbers. */
[data-form="left"] { border-inline-end: 0 }
[data-form="right"] { border-inline-start: 0 }
:is([data-form="left"], [data-form="right"]) .number { width: 100%; background: var(--tape); color: #1b1917 }
[data-form="left"] .number { border-start-start-radius: 1rem; border-end-start-radius: 1rem; width: calc(100% - 0.2rem); margin-inline: 0.2rem 0 }
[data-form="right"] .number { border-start-end-radius: 1rem; border-end-end-radius: 1rem; width: calc(100% - 0.2rem); margin-inline: 0 0.2rem }

.missing { border: 1px dashed #ff8577; background: repeating-linear-gradient(-45deg, #ff85771f 0 6px, #0000 6px 12px) }
.missing :is(.knob, .track) { visibility: hidden }
.missing :is(.number, .tape) { color: #ff8577 }

.dead { background: #0009 }
.dead :is(.knob, .track) { opacity: 0.25 }
.dead .number { text-decoration: line-through }
.dead :is(.number, .tape) { color: #ff8577 }

/* A narrow desk goes on in banks of an even size, so that a pair which starts odd stays on one.
   The banks go below the slider, which would otherwise move each time that it added one. */
@media (max-width: 75rem) {
  .strips { order: 1; grid-template-columns: repeat(min(var(--columns), 16), minmax(0, 4.5rem)) }
}

@media (max-width: 40rem) {
  .number { font-size: 0.6875rem }
  .knob { width: 0.8rem; height: 0.8rem }
  .track { height: 1.25rem }
  .fader { left: -0.35rem; width: calc(0.7rem + 3px) }
}

@media (prefers-reduced-motion: reduce) {
  .knob, .fader, .tape { transition: none }
}
