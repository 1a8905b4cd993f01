.legend { gap: 0.5rem 1.5rem }
.legend > span { display: inline-flex; align-items: center; gap: 0.5rem }
