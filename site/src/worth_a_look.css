.links { --gap: 1rem; margin-block-start: .25rem; font-size: .875rem }
.doubts small { white-space: normal }
