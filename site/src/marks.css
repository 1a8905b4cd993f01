.level-mark {
  display: inline-block;
  flex: none;
  width: 0.875rem;
  height: 0.875rem;
  border: 2px solid;
  border-radius: 50%;
  color: var(--muted-foreground);
  print-color-adjust: exact;
}
.level-mark.with_help { background: linear-gradient(to right, currentColor 50%, transparent 50%) }
.level-mark.alone, .level-mark.teach { color: var(--able); background: currentColor }
.level-mark.teach { outline: 2px solid; outline-offset: 2px; scale: 0.8 }
.learn-mark { display: inline-flex; color: var(--primary-text) }

.seats {
  display: inline-flex;
  align-items: center;
  gap: 3px;
  vertical-align: middle;
  white-space: nowrap;
}
.seats i { width: 0.625rem; height: 1rem; border-radius: 3px; print-color-adjust: exact }
.seats .filled { background: var(--able) }
.seats .missing { border: 1.5px dashed var(--destructive) }
.seats span {
  margin-inline-start: 0.375rem;
  color: var(--muted-foreground);
  font-variant-numeric: tabular-nums;
}

.person { display: inline-flex; align-items: center; gap: 0.5rem; min-width: 0; font-weight: 500 }
.name { overflow-wrap: anywhere }
.note { display: block; color: var(--muted-foreground); font-weight: 400; line-height: 1.2 }
