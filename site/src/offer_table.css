.offer-cell {
  display: grid;
  place-content: center;
  justify-items: center;
  gap: 0;
  width: 100%;
  min-width: 5.5rem;
  height: 3rem;
  border-radius: var(--radius);
  color: var(--muted-foreground);
  line-height: 1.2;
  opacity: 1;
}

.offer-cell:disabled { cursor: default }
.offer-cell:disabled :global(svg) { visibility: hidden }
.offer-cell:enabled:hover { box-shadow: inset 0 0 0 2px var(--primary) }
.is-offered { background: var(--muted); color: var(--foreground) }
.is-offered:has(small) { background: color-mix(in srgb, var(--primary) 16%, var(--card)) }
strong { font-size: 1.125rem }
small { color: var(--primary-text); font-size: 0.75rem }
.offers :global(th:not(:first-child)) { text-align: center }
