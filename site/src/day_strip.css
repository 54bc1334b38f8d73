.days { display: grid; grid-auto-columns: minmax(8.75rem, 1fr); grid-auto-flow: column; gap: 0.5rem; overflow-x: auto }

.day {
  display: grid;
  justify-content: stretch;
  gap: 0.3rem;
  padding: 0.625rem 0.75rem;
  border: 1px solid var(--border);
  border-radius: var(--radius);
  background: var(--card);
  outline-offset: -3px;
  text-align: start;
  white-space: nowrap;
}

.day:hover { border-color: var(--primary) }

.day[aria-pressed=true] {
  border-color: var(--primary);
  background: color-mix(in srgb, var(--primary) 7%, var(--card));
  box-shadow: inset 0 0 0 1px var(--primary);
}

.day-name { font-weight: 600 }
.whole, small { color: var(--muted-foreground); font-size: 0.75rem }
strong { color: var(--foreground); font-size: 1.75rem; line-height: 1 }
.bar { width: 100%; height: 6px; overflow: hidden; border-radius: 3px; background: var(--border) }
.is-accepted { fill: var(--primary-text) }
.is-ready { fill: var(--ready) }
