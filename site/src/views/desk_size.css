.controls { display: flex; flex-wrap: wrap; align-items: end; gap: 0.5rem 1.25rem }
.size input { width: 5rem; font-weight: 700 }
.scale { position: relative; flex: 1 1 13rem; display: grid; min-width: 0 }
.scale small { position: absolute; top: 0; inset-inline-end: 0; color: var(--muted-foreground); font-size: 0.6875rem; pointer-events: none }
.bars { display: flex; height: 2.5rem }
.bar { flex: 1; display: flex; align-items: end; padding-inline: 1px; cursor: pointer }
.bar span { width: 100%; min-height: 2px; border-radius: 2px 2px 0 0; background: #86602f }
.bar:hover span { background: #b9853f }
.bar.too-small span { background: repeating-linear-gradient(-45deg, #ff857738 0 3px, #0000 3px 6px) }
.bar.chosen span { background: #ffb347 }
.bar.chosen.too-small span { background: repeating-linear-gradient(-45deg, #ff8577 0 3px, #0000 3px 6px) }

/* The slider is inset by half a bar less half its thumb, which puts the thumb under each bar. */
.scale input { width: calc(100% - 100% / var(--steps) + 16px); max-width: none; min-height: 0; margin: 2px calc(50% / var(--steps) - 8px) 0; accent-color: #ffb347 }

.aside { display: grid; gap: 0.375rem; min-width: 15rem }
.hint { margin: 0; color: #ffb347 }

@media (max-width: 40rem) {
  .scale small { display: none }
}
