.lunch {
  border-color: color-mix(in oklab, var(--primary) 35%, var(--border));
  background: linear-gradient(140deg, color-mix(in oklab, var(--primary) 11%, var(--card)), var(--card) 70%);
}

.partner {
  display: flex;
  flex-wrap: wrap;
  align-items: center;
  gap: 1rem;
  padding-top: 1rem;
  border-top: 1px dashed color-mix(in oklab, var(--primary) 35%, var(--border));
}

.large { margin: 0; width: 4rem; height: 4rem; font-size: 1.4rem }
.about { flex: 1 1 10rem }
.about > * { margin: 0 }
.about h3 { font: 700 1.9rem/1.25 var(--font-heading) }
.past li { flex-wrap: wrap }
.past li > div { flex: 1 1 14rem }
.past small { white-space: normal }
