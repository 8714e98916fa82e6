.dimmed :global(button) { opacity: 0.45 }
