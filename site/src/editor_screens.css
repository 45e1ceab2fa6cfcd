.editor { max-width: none; gap: 2rem }
