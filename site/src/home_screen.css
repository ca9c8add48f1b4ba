.checklist { display: grid; gap: 0.9rem; margin: 0; padding: 0 }
.checklist li { display: flex; gap: 0.6rem; color: var(--muted-foreground) }
.checklist li.done { color: var(--success) }
.checklist :global(svg) { flex: none; margin-top: 0.15rem }
.checklist small { display: block; color: var(--muted-foreground) }
