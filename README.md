# Will the Scaffold Stand

Makes bracing puzzles: can a grid of hinged poles lean, and where should diagonals be added?
