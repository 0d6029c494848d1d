.last-import p { margin: 0 }
footer { display: flex; justify-content: end; gap: .5rem }
h2:focus { outline: none }
