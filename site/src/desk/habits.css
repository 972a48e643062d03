/* The panel can reach down to the big button, which still gets the tap. */
:global(#habits) { pointer-events: none; }

/* It fits beside the names, so that the next one can be tapped. */
[role="tooltip"] { max-width: min(18rem, 100vw - 7.5rem); }
