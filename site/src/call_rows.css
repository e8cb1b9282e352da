.call-rows { border: 0; background: none }

/* On paper, a row's bars stay on the same sheet as its name. */
.call-rows :global([role=treeitem]) { break-inside: avoid }
