// Drives a car for a game.
