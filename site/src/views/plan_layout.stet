// Where everything stands in the plan, in the plan's own units.
import ../drawing/frame { Frame }
import ../drawing/markers { marker_at, marker_offsets }
import ../drawing/side_labels { side_labels }
import ../workbench

pub helper plan_layout() {
  live perimeter = workbench.design.perimeter

  // The frame and the offsets hold still during a drag, or what's held would slide out from under
  // the pointer.
  pub live frame = Frame.around(workbench.kept)
  pub live offsets = marker_offsets(workbench.kept.spots, workbench.kept.perimeter, @frame)

  pub live sides = @perimeter.sides()
  pub live corners = @perimeter.corners.map(corner => @frame.place(corner.position()))
  pub live dots = workbench.design.spots.map(spot => @frame.place(spot.position))
  pub live markers = List.filled_by(@dots.size, index => marker_at(@dots[index], @offsets[index]))

  // The markers have left room for these, unless the plan is crowded or something is being dragged.
  pub live lengths = side_labels(@perimeter, @frame, @dots, @markers)
}
