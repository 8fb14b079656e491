.volunteered { border: 1px dashed var(--faint) }
