small { display: block }
.left-out { margin-inline-start: .25rem }
.badge.warning { height: auto; white-space: normal }
.count { display: inline-block; width: auto; text-align: inherit; vertical-align: top }
.count b { color: var(--primary-text); text-decoration: underline; text-underline-offset: .2em }
