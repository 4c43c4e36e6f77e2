
409845429 2822 15 2 1533
