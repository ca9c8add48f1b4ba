.guests { display: flex; flex-wrap: wrap; gap: 0.4rem; margin: 0; padding: 0 }
.guests:empty { display: none }
.guests button { flex: none; border-radius: 50% }

.guests li {
  display: flex;
  align-items: center;
  gap: 0.25rem;
  padding-block: 0.25rem;
  padding-inline: 0.75rem 0.25rem;
  border-radius: 1rem;
  background: var(--muted);
  font-size: 0.875rem;
}
