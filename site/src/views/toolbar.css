header { display: flex; flex-wrap: wrap; gap: 0.6rem; align-items: center }
h1 { font-size: 1.35rem }
.tools { display: flex; gap: 0.25rem; margin-inline-start: auto }

@media (max-width: 34rem) {
  h1 { flex: 1; font-size: 1rem }
}
