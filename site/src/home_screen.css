.cards { display: grid; grid-template-columns: repeat(auto-fill, minmax(min(19rem, 100%), 1fr)); gap: 1rem; padding: 0; list-style: none }
.card { position: relative; display: flex; flex-direction: column; align-items: start; gap: .6rem; margin: 0; overflow-wrap: anywhere }
.card:hover { border-color: var(--input) }
h3 { margin: 0; font: 700 1.3rem/1.2 var(--font-heading) }
h3 a { color: inherit; text-decoration: none }
h3 a::after { content: ""; position: absolute; inset: 0 }
.summary { margin: 0 }
.open .summary { flex: 1 }
small { color: var(--muted-foreground) }

.thumbnail { display: flex; justify-content: space-around; gap: .5rem; width: 100%; height: 5.5rem; border-bottom: 1px solid var(--input) }
.thumbnail div { display: flex; flex: 0 1 4.5rem; align-items: end; gap: 2px }
.thumbnail span { flex: 1; border-radius: 3px 3px 0 0; background: var(--side) }

@media (forced-colors: active) {
  .thumbnail span { forced-color-adjust: none; background: CanvasText }
  .thumbnail .side-b { background: LinkText }
}
