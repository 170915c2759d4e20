// Why a dividing line's ends are on its area's edges.
part of dividing

proof fn a_step_is_its_areas(chart: Chart, ring: Ring, index: Int) {
  require is_ring(chart, ring), 0 <= index < ring.steps.size
  claim chart.edges.get(ring.steps[index].edge)?.area == ring.area
}
