footer { display: flex; justify-content: end; gap: .5rem }
