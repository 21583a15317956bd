// Chooses where mobile clinics should stop.
