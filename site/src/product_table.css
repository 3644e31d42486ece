small { display: block }
.left-out { margin-inline-start: .25rem }
