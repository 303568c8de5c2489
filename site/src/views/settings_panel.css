.settings { padding: 1rem }
