.home-menu { min-width: 0; max-width: 14rem; margin-inline-end: auto }
.home-menu span { overflow: hidden; text-overflow: ellipsis; white-space: nowrap }

.example-notice {
  max-width: none;
  padding: 0.55rem 1rem;
  border-radius: var(--radius);
  background: var(--selected);
}

@media print { .example-notice { display: none } }
