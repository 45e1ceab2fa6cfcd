.chart { padding: .5rem 1.25rem }
ul { margin: 0; padding: 0; list-style: none }
.line { display: grid; grid-template-columns: minmax(0, .8fr) 1fr 1fr minmax(16rem, 1.2fr); align-items: center; gap: .5rem 1.75rem; margin: 0; padding-block: .85rem; border-top: 1px solid var(--border) }
.headings { align-items: end; padding-bottom: .5rem; border-top: 0 }
ul + .headings { margin-top: 1rem }
small { color: var(--muted-foreground) }
.whole, .parts { display: block }
.main + .line { border-top: 3px double var(--input) }
.label { margin: 0; overflow-wrap: anywhere }
.name { margin-inline-end: .5rem; font-weight: 600 }

.share { display: flex; flex-wrap: wrap; align-items: baseline; gap: .25rem .5rem }
.percent, .points { font-size: 1.15rem; font-weight: 700; font-variant-numeric: tabular-nums }
.track { width: 100%; height: .9rem; overflow: hidden; border-radius: 3px; background: var(--secondary) }
.bar { height: 100%; background: var(--side) }
.abandoned .bar { background: repeating-linear-gradient(135deg, var(--side) 0 2px, var(--side-soft) 2px 5px) }
.track, .plot, .scale { print-color-adjust: exact }

.gap { display: grid; grid-template-columns: auto 1fr; align-items: baseline; gap: 0 .5rem }
.axis, .scale, .plot { grid-column: 1 / -1 }
.axis { display: flex; justify-content: space-between; font-size: .75rem }
.scale, .ends { font-size: .75rem; font-variant-numeric: tabular-nums }
.ends { justify-self: start }
.scale { position: relative; height: 1.5rem; margin-bottom: -.5rem }
.scale span { position: absolute; bottom: 0; padding-bottom: 5px; translate: -50%; background: linear-gradient(var(--input) 0 0) bottom / 1px 5px no-repeat }
.plot { --mark: var(--input); position: relative; height: 1.5rem; background: linear-gradient(var(--input) 0 0) center / 1px 100% no-repeat }
.plot.clear { --mark: var(--side) }
.range { position: absolute; top: 50%; height: 3px; translate: 0 -50%; border-radius: 2px; background: var(--mark) }
.dot { position: absolute; top: 50%; width: .9rem; height: .9rem; translate: -50% -50%; border: 2px solid var(--mark); border-radius: 50%; background: var(--card) }
.clear .dot { background: var(--mark) }

/* Forced colors would wipe out every background, and the chart is drawn with those. */
@media (forced-colors: active) {
  .track, .plot, .scale { forced-color-adjust: none; color: CanvasText; --side: CanvasText; --input: CanvasText; --side-soft: Canvas; --secondary: Canvas; --card: Canvas }
  .track { outline: 1px solid CanvasText }
}

@media (width < 52rem) {
  .line { grid-template-columns: 1fr 1fr; column-gap: 1rem }
  .label, .gap { grid-column: 1 / -1 }
}
