.timeline { border: 1px solid var(--border); border-radius: var(--radius); isolation: isolate }

.lane { display: grid; grid-template-columns: 7rem 1fr; padding-inline-end: 1rem; break-inside: avoid }
.timeline > .lane { border-top: 1px solid var(--border) }
.lane > span {
  padding: 0.25rem 0.75rem;
  border-inline-end: 1px solid var(--border);
  font-weight: 500;
  overflow-wrap: anywhere;
}

.days { display: grid; grid-template-columns: repeat(var(--days), minmax(0, 1fr)); align-items: center }
.bar { height: 1rem; border-radius: 3px; background: var(--primary-text); print-color-adjust: exact }

.scale { font-size: 0.75rem }
.month, .monday { border-inline-start: 1px solid var(--border); text-indent: 0.25rem; white-space: nowrap }
.month { padding-block: 0.25rem; overflow: hidden; font-weight: 600 }
.monday { color: var(--muted-foreground) }

/* Paper can't scroll, so only a screen has a least width. */
@media screen {
  .timeline { max-height: 50dvh; overflow: auto }
  .lane, .scale { min-width: 58rem }
  .lane > span { position: sticky; inset-inline-start: 0; background: var(--background) }
  .scale { position: sticky; top: 0; z-index: 1; background: var(--background) }
}

/* A table's header is repeated on each page. */
@media print {
  .timeline { display: table; width: 100%; table-layout: fixed }
  .scale { display: table-header-group; break-inside: avoid }
}
