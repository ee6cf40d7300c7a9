.itinerary { margin-top: 1rem; white-space: nowrap; }
.itinerary :global(td:nth-child(4)) { font-weight: 700; }
