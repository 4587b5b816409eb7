.job, article { display: flex; flex-direction: column; gap: .6rem; min-width: 0 }
.job { overflow-wrap: anywhere }
:global(.cards) > .job { flex: 2 1 28rem }
.job > *, article > *, h3 { max-width: none; margin: 0 }
.job > article + article { margin-top: .3rem; padding-top: .9rem; border-top: 1px solid var(--border) }
h3 { font-size: 1.3rem }
.step-name { flex: 99 1 16rem }

/* The button is large, and fills its line on a phone, since it's pressed by tired people. */
button { flex-grow: 1; min-height: 2.9rem; padding-inline: 1.6rem; font-size: 1.05rem }

.timing:empty { display: none }
.job > .my-next { margin-top: auto; padding-top: .6rem; border-top: 1px solid var(--border) }
