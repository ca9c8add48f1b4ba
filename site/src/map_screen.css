.atlas { display: grid; gap: 1.25rem; grid-template-columns: minmax(0, 1fr); align-items: start }
.timeline input { flex: 1 1 8rem; width: auto }
.timeline strong { min-width: 10.5rem }
.legend { --gap: 0.25rem 1.25rem; color: var(--muted-foreground); font-size: 0.8125rem }
.legend span { display: flex; align-items: center; gap: 0.4rem }
.legend span::before { content: ""; width: 1.4rem; border-top: 2px solid }
.legend .fresh::before { border-top: 3px solid var(--primary-text) }
.legend .older::before { border-color: var(--primary-text); opacity: 0.35 }

@media (width >= 60rem) {
  .atlas { grid-template-columns: minmax(0, 1fr) 18rem }
}
