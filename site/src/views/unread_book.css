.unread { display: grid; gap: 0.6rem; margin-bottom: 1.25rem }
.unread p { margin: 0 }
