.welcome {
  display: grid;
  grid-template-columns: repeat(auto-fit, minmax(min(20rem, 100%), 1fr));
  gap: 1rem 3rem;
  align-items: center;
  align-content: center;
  max-width: 64rem;
  min-height: 95dvh;
  margin-inline: auto;
  padding: 1.5rem;
}

h1 { font-size: clamp(1.9rem, 4vw, 3rem); line-height: 1.1 }
svg { width: min(28rem, 60vw) }
polygon { fill: none; stroke: currentColor; stroke-width: 1.6; stroke-linejoin: round; opacity: 0.55 }
circle { fill: currentColor; stroke: var(--background); stroke-width: 2.5 }
.shore { fill: currentColor; stroke-width: 64; opacity: 0.14 }
.bridge { fill: none; stroke: var(--primary-text); stroke-width: 3; stroke-dasharray: 1 8; stroke-linecap: round }
