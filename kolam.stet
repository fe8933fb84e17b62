// Turns a grid of dots and mirrors into one unbroken kolam line.
