// The rule for signed distances that takes several calls to state.

part of fronts

// A limit makes the distances that are over it infinite, and changes no others.
pub proof fn limit_changes_no_distance(grid: Grid, levels: [F64], short: F64, long: F64) {
  require short <= long
  claim if signed_distances(grid, levels, short) returns partial
      and signed_distances(grid, levels, long) returns full {
    outlines.is_cut_at(short, partial, full)
  }

  if levels.size == grid.cell_count and outlines.are_levels(levels) {
    outlines.limit_only_cuts(grid, levels, short, long)
  }
}
