.ladder {
  display: block;
  border: 1px solid var(--border);
  border-radius: var(--radius);
  overflow: hidden;
}
.ladder > div {
  display: flex;
  flex-wrap: wrap;
  align-items: center;
  gap: 0.5rem 1rem;
  min-height: 3.75rem;
  padding: 0.75rem 1rem;
}
.ladder > div + div { border-top: 1px solid var(--border) }
.counts { background: color-mix(in srgb, var(--able) 7%, transparent) }
dt { display: flex; align-items: center; gap: 0.625rem; width: 9rem }
dd { display: flex; flex: 1 1 16rem; flex-wrap: wrap; gap: 0.5rem 1.75rem; margin: 0 }
