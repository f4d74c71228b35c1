details { max-width: 48rem; margin-bottom: 0.75rem; color: var(--foreground); font-size: 0.95rem; }
li + li { margin-top: 0.4rem; }

@media print {
  details { display: none; }
}
