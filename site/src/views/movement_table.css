.gist { max-width: none; margin: 0 0 0.3rem; }

.movement tbody th { min-width: 9rem; }
.step th:first-child { padding-left: 1rem; }
.step small { display: block; font-size: 0.78rem; color: var(--muted-foreground); }
.movement .step :is(th, td) { vertical-align: middle; }
.movement :is(.chapter, .standing) :is(th, td) { font-weight: 600; }
.movement .chapter :is(th, td) { padding-top: 0.6rem; border-bottom: 0; }

.movement .chart { width: 17%; padding-left: 1.2rem; }
.chart i { display: block; height: 1rem; background: currentColor; }
.movement .drift { width: 13%; font-size: 0.8rem; white-space: normal; }

@media screen and (max-width: 46rem) {
  .chart { display: none; }
  .movement tbody th { min-width: 6rem; }
  .movement .drift { white-space: nowrap; }
}
