// Simulates a call center whose unresolved customers call again.
