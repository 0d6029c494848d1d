.stats { grid-template-columns: repeat(auto-fit, minmax(6rem, 1fr)) }
.stats > div { padding-block-start: 0; border: 0 }
.lines { display: grid; padding-block: .375rem }
