.chain { margin: 0; padding: 0; list-style: none }
.chain li { margin: 0 }

.chain li + li::before {
  content: "";
  display: block;
  height: 0.75rem;
  margin-inline-start: calc(1rem - 1px);
  border-inline-start: 2px solid var(--foreground);
}
