.picker { --gap: .5rem }
.picker label { padding: .35rem .8rem .35rem .6rem; border: 1px solid var(--border); border-radius: 2rem }
.alert { max-width: none }
