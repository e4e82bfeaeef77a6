// Computes when a spreading front reaches each cell of a grid, by fast marching.

pub module

import ./src/grids
import ./src/problems

pub type Cell = grids.Cell
pub type Grid = grids.Grid
pub type Problem = problems.Problem
