blockquote { flex: 1; margin: 0; padding: 0; border: 0; color: inherit; font: 400 var(--wording-size, 1.3rem)/1.4 var(--font-heading); white-space: pre-line; overflow-wrap: anywhere }
mark { padding: 0 .15em; border-radius: .2em; background: var(--side-soft); color: inherit; box-shadow: 0 2px 0 var(--side); box-decoration-break: clone }
