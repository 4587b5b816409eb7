.just-finished > :is(h2, ul), p { margin: 0 }
li { flex-wrap: wrap }
li:last-child { padding-bottom: 0 }
li > .step-name { flex: 1 1 14rem }
.step-name > * { white-space: normal }
