/* All four columns fit on a phone, so that the trays can be compared down the page. */
@media (width < 560px) {
  .history :global(table) {
    font-size: 0.85rem;
  }

  .history :global(th),
  .history :global(th *) {
    white-space: normal;
  }

  .history :global(th),
  .history :global(td) {
    min-width: 0;
    padding-inline: 6px;
  }
}
