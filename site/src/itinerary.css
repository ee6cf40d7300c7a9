.itinerary { margin-top: 1rem; white-space: nowrap; }
.itinerary :global(td.level) { font-weight: 700; }
.itinerary :global(td.wrap) { min-width: 7rem; white-space: normal; overflow-wrap: anywhere; }

/* On a phone each row is a card, with four figures to a line and their labels above them. */
@media (max-width: 30rem) {
  .itinerary :global(tbody tr) { display: grid; grid-template-columns: repeat(4, 1fr); gap: 0.35rem 0.25rem; }
  .itinerary :global(tbody tr::before), .itinerary :global(tbody tr::after) { display: none; }
  .itinerary :global(td:nth-last-child(4)) { grid-column: 1; }
  .itinerary :global(td.wrap) { grid-column: 1 / -1; }
  .itinerary :global(td:not(.wrap)) { display: block; padding: 0; white-space: nowrap; }
  .itinerary :global(td:not(.wrap)::before) { display: block; position: static; float: none; width: auto; margin: 0; font-size: 0.75rem; }
}
