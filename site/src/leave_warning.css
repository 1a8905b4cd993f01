.announced { display: contents }
.short-duties {
  display: grid;
  gap: 0.375rem;
  margin-top: 1.25rem;
  overflow-wrap: anywhere;
  overflow-y: auto;
}
.short-duties ul { margin: 0; padding-inline-start: 1.25rem }
