.order { padding: 0; overflow: hidden; break-inside: avoid }
.order > .stack { --gap: 0.4rem; padding: 0.875rem 1rem }
h3 { font-size: 1.25rem }
p { margin: 0 }
.place { font-size: 1rem }

.when {
  display: flex;
  justify-content: space-between;
  padding: 0.5rem 1rem;
  background: var(--primary);
  color: var(--primary-foreground);
  print-color-adjust: exact;
}

.is-called-off .when { background: var(--muted); color: var(--muted-foreground) }
.is-called-off :is(h3, .place) { color: var(--muted-foreground); text-decoration: line-through }
