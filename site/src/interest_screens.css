form { width: 100%; max-width: none }
.buyer-field { display: grid; gap: .35rem }
.buyer-field :global(input) { width: 100% }
fieldset { display: grid; gap: .5rem; padding: 0; border: 0 }
