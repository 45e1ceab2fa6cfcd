.part { width: 100%; --wording-size: 1.05rem }
.measure { max-width: 36rem }
.choice { display: flex; flex: 1; gap: .5rem; min-width: 0 }
.choice > div { flex: 1; min-width: 0 }
input, textarea { width: 100% }
