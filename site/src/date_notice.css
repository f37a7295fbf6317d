[role=status] { display: contents }

@media (width < 60rem) {
  .old-date { flex-basis: 100%; text-align: end }
}
