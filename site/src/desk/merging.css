p { overflow-wrap: anywhere; }

/* The list scrolls by itself, so that the field and Cancel stay in sight. */
.merging :global([role="listbox"]) { width: 100%; max-height: 40dvh; overflow-y: auto; }

/* An author may be all that tells two entries apart, so it wraps and is never cut off. */
.merging :global([role="option"]) { white-space: normal; overflow-wrap: anywhere; }
