.reach { display: grid; grid-template-columns: auto 1fr; gap: 0.5rem 0.75rem; align-items: center }
.reach dt { margin: 0; color: var(--muted-foreground) }
.reach dd { display: flex; align-items: center; gap: 0.4rem; margin: 0; font-weight: 600; white-space: nowrap }
.bar { min-width: 2px; height: 0.9rem; border-radius: 0.2rem; background: var(--success) }
.bar.near { opacity: 0.65 }
.bar.far { opacity: 0.35 }
.bar.unlinked { background: var(--primary) }
