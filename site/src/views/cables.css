/* The table pulls in a row's button from both sides, which would put two on top of each other. */
.cables :global(td button.icon) { margin-inline: 0; }
