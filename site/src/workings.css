small { display: inline }

@media screen {
  .paper-only { display: none }
}

@media print {
  .screen-only { display: none }
  .paper-only { margin-top: 1.5rem; break-inside: avoid }
}
