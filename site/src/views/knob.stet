import ../drawing/handle_sizes { knob_outline }

// The white disc of an adjuster or a corner. Its halo shows while a press would take it.
pub view Knob(radius: F64, halo_radius: F64) {
  <circle class="target" r={halo_radius}/>
  <circle class="knob" r={radius} stroke-width={knob_outline}/>
}
