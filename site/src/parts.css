.plan { display: flex; align-items: center; gap: 1rem; min-width: 0 }
.plan h2, .plan p { margin: 0 }
.plan h2 { font: 700 1.45rem/1.25 var(--font-heading) }

.leaf {
  display: grid;
  flex: none;
  width: 4rem;
  overflow: hidden;
  border: 1px solid var(--border);
  border-radius: 0.6rem;
  background: var(--card);
  text-align: center;
}

.leaf span {
  padding: 0.1rem;
  background: var(--primary);
  color: var(--primary-foreground);
  font-size: 0.75rem;
  font-weight: 700;
  text-transform: uppercase;
}

.leaf b { font: 700 1.75rem/1.6 var(--font-heading) }

.party { display: flex; flex-wrap: wrap; gap: 0.5rem 1rem; padding-block: 0.25rem }
.party .person { flex: 0 1 15rem }
.person { display: flex; align-items: center; gap: 0.6rem; white-space: normal }
.person small { display: block; color: var(--muted-foreground); font-weight: 400 }
.person .note { color: var(--foreground); font-weight: 600 }
.withdrawn strong { text-decoration: line-through }
.withdrawn .note { color: var(--destructive) }
