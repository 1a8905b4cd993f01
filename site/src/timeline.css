.timeline { overflow: auto; border: 1px solid var(--border); border-radius: var(--radius); isolation: isolate }

.lane { display: grid; grid-template-columns: 7rem 1fr; min-width: 58rem; padding-inline-end: 1rem }
.lane + .lane { border-top: 1px solid var(--border) }
.lane > span {
  position: sticky;
  inset-inline-start: 0;
  padding: 0.25rem 0.75rem;
  border-inline-end: 1px solid var(--border);
  background: var(--background);
  font-weight: 500;
  overflow-wrap: anywhere;
}

.days { display: grid; grid-template-columns: repeat(var(--days), minmax(0, 1fr)); align-items: center }
.bar { height: 1rem; border-radius: 3px; background: var(--primary-text); print-color-adjust: exact }

.scale { position: sticky; top: 0; z-index: 1; background: var(--background); font-size: 0.75rem }
.month, .monday { border-inline-start: 1px solid var(--border); text-indent: 0.25rem; white-space: nowrap }
.month { padding-block: 0.25rem; overflow: hidden; font-weight: 600 }
.monday { color: var(--muted-foreground) }

@media screen {
  .timeline { max-height: 50dvh }
}
