.announced { display: contents }
.short-duties { display: grid; gap: 0.375rem; overflow-wrap: anywhere }
.short-duties ul { margin: 0; padding-inline-start: 1.25rem }
