/* A long name mustn't push the figures out of sight. */
.standings :global(td:first-child) { white-space: normal; overflow-wrap: anywhere }
