details > button { margin-top: 1rem; }

.swatch {
  display: inline-block;
  width: 2rem;
  height: 1.1rem;
  margin-right: 0.5rem;
  vertical-align: text-bottom;
  forced-color-adjust: none;
  print-color-adjust: exact;
}
