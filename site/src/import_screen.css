.invitees { max-height: 12rem; margin: 0; overflow-y: auto; overflow-wrap: anywhere }
.outcome { justify-items: start }
.inviting { --gap: .5rem; margin-block: 2rem 1rem }
