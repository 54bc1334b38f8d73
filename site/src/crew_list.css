.crew-list { display: grid; gap: 0.5rem; margin: 0; padding: 0; list-style: none }

li {
  display: flex;
  align-items: center;
  gap: 0.5rem;
  margin: 0;
  padding: 0.5rem 0.75rem;
  border-radius: var(--radius);
  background: color-mix(in srgb, var(--primary) 9%, var(--card));
}

li > div { flex: 1; min-width: 0 }
small { color: var(--muted-foreground) }
a { font-weight: 600; text-decoration: none }
.place { margin: 0; font-weight: 500 }
.shares { display: flex; flex-wrap: wrap; gap: 0 1.25rem; margin: 0 }
.is-called-off { background: var(--muted) }
.is-called-off .share { text-decoration: line-through }
