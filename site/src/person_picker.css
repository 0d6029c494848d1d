.person-picker { width: auto; max-width: 12rem }
