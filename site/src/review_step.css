h2:focus { outline: none }
