small { display: block }
.left-out { margin-inline-start: .25rem }
.badge.warning { height: auto; white-space: normal }
