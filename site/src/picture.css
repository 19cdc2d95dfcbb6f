.picture {
  display: block;
  width: 100%;
  height: auto;
  background: #e2e2e2;

  /* These colors are the experiment, so a high-contrast theme or a printer must leave them alone. */
  forced-color-adjust: none;
  print-color-adjust: exact;
}
