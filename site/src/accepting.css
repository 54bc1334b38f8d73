.accepting { width: 40rem }
.need { display: grid; gap: 0.5rem }
.sources { display: grid; grid-template-columns: repeat(auto-fill, minmax(10.5rem, 1fr)); gap: 0.5rem }

.source {
  display: flex;
  align-items: center;
  justify-content: space-between;
  padding: 0.375rem 0.375rem 0.375rem 0.625rem;
  border: 1px solid var(--border);
  border-radius: var(--radius);
  line-height: 1.25;
}

.source.is-chosen { border-color: var(--primary); background: color-mix(in srgb, var(--primary) 7%, var(--card)) }
.source:has(.danger) { border-color: var(--destructive) }
.source small { display: block }
.source input { flex: none; width: 4rem }
