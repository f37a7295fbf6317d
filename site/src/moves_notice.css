.moves { display: grid; gap: 0.2rem; margin: 1.25rem 0 0; list-style: none; overflow-wrap: anywhere }
.moves li { margin: 0 }
