.editor-screen { --gap: 1.75rem }
.typing-notices { display: grid; gap: .5rem; padding: .5rem; overflow-wrap: anywhere }
.typing-notices:not(:has(.alert)), .drafts:empty { display: none }
