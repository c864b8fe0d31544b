.channels { column-gap: 1.25rem }

@media (width < 48rem) {
  .person { flex-wrap: wrap }
  .person > div { flex: 1 }
  .channels { order: 1; flex-basis: 100%; padding-inline-start: 2.5rem }
}
