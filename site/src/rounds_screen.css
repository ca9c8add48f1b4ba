.guests { display: flex; flex-wrap: wrap; gap: 0.4rem; margin: 0; padding: 0 }
.guests:empty { display: none }
.guests button { border-radius: 50% }

.guests li {
  display: flex;
  align-items: center;
  padding-inline-start: 0.75rem;
  border-radius: 1rem;
  background: var(--muted);
  font-size: 0.875rem;
}
