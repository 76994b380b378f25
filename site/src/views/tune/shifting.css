/* The shift and the way back stand between the buttons, which keep still as the words change. */
.shifter { display: grid; grid: auto auto / auto 1fr auto; grid-auto-flow: column; place-items: center }
.shifter .small { grid-row: span 2 }
.shifter .link { font-size: 0.8125rem }
.shift { font-weight: 600 }
