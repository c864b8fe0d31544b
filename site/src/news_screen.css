article.news-row { display: grid; gap: 0.75rem; padding-block: 1rem; border-top: 1px solid var(--border) }
.summary { display: grid; gap: 0.3rem }

@media (width >= 48rem) {
  .news-row, article.news-row {
    display: grid; grid-template-columns: 21rem minmax(0, 1fr); gap: 1.5rem; align-items: center;
  }
}
