.lunch {
  border-color: color-mix(in oklab, var(--primary) 35%, var(--border));
  background: linear-gradient(140deg, color-mix(in oklab, var(--primary) 11%, var(--card)), var(--card) 70%);
}

.partner {
  display: flex;
  flex-wrap: wrap;
  align-items: center;
  gap: 1rem;
  padding-top: 1rem;
  border-top: 1px dashed color-mix(in oklab, var(--primary) 35%, var(--border));
}

.large { width: 4rem; height: 4rem; font-size: 1.4rem }
.about { flex: 1 1 10rem; overflow-wrap: anywhere }
.about h3 { font-size: 1.7rem }
