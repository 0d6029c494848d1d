textarea { height: 10rem; field-sizing: fixed; font-family: ui-monospace, monospace; font-size: .875rem; white-space: pre }
.file-name { overflow-wrap: anywhere }
.picks { display: grid; grid-template-columns: repeat(auto-fit, minmax(8rem, 1fr)); gap: 1rem }

/* Every line may have a break, as when a column has addresses. */
.line-breaks { display: grid; gap: .25rem }
.line-breaks b { max-height: 5.6lh; overflow-y: auto }
.line-breaks p { margin: 0 }
