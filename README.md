# Walking the Giant
Rehearses a giant street puppet's route in the terminal. So far, it lists the streets of a small town.
