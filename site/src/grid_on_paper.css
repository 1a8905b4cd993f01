/* A browser may still show the page behind its print dialog. */
@media screen {
  .on-paper { display: none }
}

@media print {
  .on-paper :global(table) { table-layout: fixed }
  .on-paper :global(tr) { break-inside: avoid }
}
