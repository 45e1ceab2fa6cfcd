.part { width: 100%; --wording-size: 1.05rem }
.measure { max-width: 36rem }
.choice { display: flex; flex: 1; gap: .5rem; min-width: 0 }
.choice > div { flex: 1; min-width: 0 }
input, textarea { width: 100% }
.tips { --column-width: 14rem; --gap: 1rem; margin: 0; padding: 1rem 1.25rem; border-radius: var(--radius); background: var(--muted); list-style: none }
.tips li { display: grid; align-content: start; gap: .25rem; margin: 0 }
.tips :is(h3, p) { margin: 0; font-size: .9rem }
