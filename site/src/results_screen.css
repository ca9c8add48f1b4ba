.attendees { display: flex; flex-wrap: wrap; gap: 0.5rem 1rem; padding-block: 0.25rem }
.attendee { display: flex; flex: 0 1 15rem; align-items: center; gap: 0.25rem }
.attendee button { flex: none }
