# fronts
A Stet package that computes when a spreading front reaches each cell of a grid, by fast marching.
