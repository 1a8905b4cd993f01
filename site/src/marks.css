.level-mark {
  display: inline-block;
  flex: none;
  width: 0.875rem;
  height: 0.875rem;
  border: 2px solid;
  border-radius: 50%;
  color: var(--muted-foreground);
  print-color-adjust: exact;
}
.level-mark.with_help { background: linear-gradient(to right, currentColor 50%, transparent 50%) }
.level-mark.alone, .level-mark.teach { color: var(--able); background: currentColor }
.level-mark.teach { outline: 2px solid; outline-offset: 2px; scale: 0.8 }
