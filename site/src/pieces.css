.top-piece {
  display: flex;
  flex-wrap: wrap;
  align-items: center;
  gap: 1rem 1.25rem;
  padding: 1.125rem 1.25rem 1.125rem 2rem;
  border-radius: calc(var(--radius) * 1.5);
  background:
    repeating-linear-gradient(-45deg, var(--on-signal) 0 8px, transparent 8px 16px) left / 12px 100% no-repeat,
    var(--signal);
  color: var(--on-signal);
}

.top-piece > div { flex: 1 1 14rem }
.top-piece h2 { margin: 0; color: inherit; font-size: 0.75rem; letter-spacing: 0.08em; text-transform: uppercase }
.top-piece p { margin: 0; overflow-wrap: anywhere }
.top-piece strong { display: block; font-size: 1.75rem; font-weight: 750; line-height: 1.25 }
.top-piece :global(button) { border-color: transparent; background: var(--on-signal); color: white }
.top-icon { padding: 0.875rem; border: 2px dashed; border-radius: var(--radius); line-height: 0 }
.top-icon :global(svg) { width: 2rem; height: 2rem }
.piece > div { flex: 1 1 10rem }
.piece small { display: block; white-space: normal }
.piece-date { color: var(--primary-text); font-weight: 600 }
