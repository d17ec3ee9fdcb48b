.verdict {
  display: flex;
  gap: 1rem;
  align-items: center;
  padding: 1.25rem;
  border-radius: var(--radius);
  outline: none;
  background: var(--success-soft);
}

h2 { font-size: 1.6rem }

.stamp {
  display: grid;
  flex: none;
  place-items: center;
  width: 3.25rem;
  height: 3.25rem;
  border-radius: 50%;
  background: var(--success);
  color: var(--success-soft);
  rotate: -8deg;
}

.stamp :global(svg) { width: 1.8rem; height: 1.8rem; stroke-width: 3 }

@media (prefers-reduced-motion: no-preference) {
  .stamp { animation: stamp .35s ease-out }
}

@keyframes stamp {
  from { scale: 2; opacity: 0 }
}
