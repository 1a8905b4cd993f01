@media screen {
  .on-screen :global(.skills-grid) { max-height: max(20rem, calc(100dvh - 12rem)) }
}

@media print {
  .on-screen { display: none }
}
