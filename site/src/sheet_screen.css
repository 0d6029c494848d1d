.stats { margin-block: 1.5rem }
.stats > div { padding-block-start: 0; border: 0 }
.links { --gap: 1rem; margin-block-start: .25rem; font-size: .875rem }
