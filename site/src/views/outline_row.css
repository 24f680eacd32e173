.branch { flex: 1; display: flex; align-items: center; gap: 0.5rem; min-width: 0 }
.name { flex: 0 1 auto; overflow: hidden; text-overflow: ellipsis; white-space: nowrap }
.player { font-weight: 700 }
.quiet .name, small { color: var(--muted-foreground) }
small { font-style: italic }

.setup { flex: 1 100 auto; display: flex; gap: 0.25rem; min-width: 0; overflow: hidden; white-space: nowrap }
.tag { overflow: hidden; padding: 0 0.4rem; border-radius: 3px; background: var(--tape); color: #1b1917; font-size: 0.75rem; font-weight: 600; line-height: 1.2rem; text-overflow: ellipsis }

.pips { flex: none; display: flex; flex-direction: row-reverse; gap: 2px; color: var(--muted-foreground); font-size: 0.75rem }
.pips i { width: 0.5rem; height: 0.75rem; border-radius: 2px; box-shadow: inset 0 0 0 1px var(--input); opacity: 0.5; transition: background-color 250ms }
.pips i.used { background: var(--tape); box-shadow: inset 0 0 0 1px #0003; opacity: 1 }

.channels, .sacrifice { position: relative; flex: none; font-variant-numeric: tabular-nums; text-align: end }
.channels { width: 1.25rem }
.sacrifice { width: 3.5rem; color: var(--primary-text); font-weight: 700 }

@media (max-width: 40rem) {
  .pips { display: none }
}
