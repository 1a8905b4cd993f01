.scroll-hint {
  display: flex;
  align-items: center;
  justify-content: end;
  gap: 0.375rem;
  margin-block: 0 0.5rem;
  color: var(--primary-text);
  font-weight: 500;
}

@media print {
  .scroll-hint { display: none }
}
