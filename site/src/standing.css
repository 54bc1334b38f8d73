.crew-line { display: flex; flex-wrap: wrap; align-items: center; justify-content: space-between; gap: 0.5rem 1.5rem }
.crew-line + .crew-line { padding-top: 0.75rem; border-top: 1px dashed var(--border) }
.verdict, .ahead { margin: 0 }
.ahead { overflow-wrap: anywhere }
.crew-picture { display: flex; flex-wrap: wrap; gap: 0.625rem 1rem; margin: 0; padding: 0; list-style: none }
li { margin: 0 }
small { color: var(--muted-foreground); font-size: 0.75rem }
.tiles { display: flex; flex-wrap: wrap; gap: 3px }

.tile {
  display: flex;
  align-items: center;
  gap: 0.25rem;
  height: 2.125rem;
  padding-inline: 0.375rem;
  border: 2px solid transparent;
  border-radius: 0.375rem;
  background: color-mix(in srgb, var(--foreground) 9%, var(--card));
  font-weight: 600;
}

.tile :global(svg) { width: 1.125rem; height: 1.125rem }
.is-whole .tile { background: color-mix(in srgb, var(--ready) 15%, var(--card)); color: var(--ready) }

.tile.hole {
  border: 2px dashed var(--signal-edge);
  background: color-mix(in srgb, var(--signal) 22%, var(--card));
  color: var(--signal-edge);
}
