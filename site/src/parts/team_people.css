.person, .refused { overflow-wrap: anywhere }

/* Fifty names mustn't push the figures out of sight. */
.list { max-height: 17rem; overflow-y: auto }
