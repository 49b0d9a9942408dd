// Drives a car for a game.

import ./physics/tire
