// Turns away a click or a tap that was meant for something which has gone from under it.
