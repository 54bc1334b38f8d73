.together { width: 40rem }
.ready-crews { display: grid; gap: 0.375rem }

/* A long list scrolls by itself, so that any warning stays in view. */
@media screen { .ready-crews { max-height: 45dvh; overflow-y: auto } }

.ready-crew {
  display: flex;
  flex-wrap: wrap;
  align-items: center;
  gap: 0.25rem 0.625rem;
  padding: 0.5rem 0.625rem;
  border: 1px solid var(--border);
  border-radius: var(--radius);
}

.ready-crew:has(:checked) { border-color: var(--primary); background: color-mix(in srgb, var(--primary) 7%, var(--card)) }
.ready-crew > strong { width: 6.5rem }
.shares { display: flex; flex: 1 1 16rem; flex-wrap: wrap; gap: 0 1.25rem; min-width: 0; font-weight: 400 }
