.last-import p { margin: 0 }
