.dead-channel input { width: 5.5rem; font-weight: 700 }
.dead-channel input::placeholder { font-weight: 400 }
