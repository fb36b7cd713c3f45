# Everybody Moves on Saturday

A game about running a town's housing office, where every lease ends on the same day.
