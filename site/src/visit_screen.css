.visit { max-width: 52rem; gap: 0 }
.visit-notes { display: grid; grid-template-columns: 11rem 1fr; gap: 1rem; align-items: start; padding-block: 1.25rem }
.visit footer { flex-wrap: wrap; align-items: center }

@media (width < 60rem) {
  .visit-notes { grid-template-columns: 1fr }
}
