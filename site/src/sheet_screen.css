.stats { margin-block: 1.5rem }
.stats > div { padding-block-start: 0; border: 0 }
