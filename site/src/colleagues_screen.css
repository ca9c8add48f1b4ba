.search { flex: 1 1 14rem; max-width: 24rem }
.tally { --gap: 0.25rem 1rem; font-size: 0.875rem }
.team { --gap: 0.6rem }
.tiles { display: grid; gap: 0.6rem; grid-template-columns: repeat(auto-fill, minmax(15.5rem, 1fr)) }

.colleague {
  display: flex;
  align-items: center;
  gap: 0.75rem;
  padding: 0.7rem 0.9rem;
  border: 1px solid var(--border);
  border-radius: var(--radius);
  background: var(--card);
  cursor: pointer;
  transition: background 0.15s, border-color 0.15s;
}

.colleague:hover { border-color: var(--muted-foreground) }
.colleague.confirmed { background: color-mix(in oklab, var(--success) 10%, var(--card)) }
.colleague.asking { border-color: var(--primary) }
.colleague.asking small { color: var(--primary-text); font-weight: 600 }
.words { display: grid; flex: 1; min-width: 0 }
.words small { color: var(--muted-foreground) }
