// The animal itself, at some share of the way along its track.
import ../drawing/geometry { Point }
import ../drawing/trail { along }
import ../rules/verdict { Attempt }
import ./silhouettes { Silhouette }

// It faces along this share of the track, which rounds off the corners.
const body_length = 0.04

pub view Runner(attempt: Attempt, track: [Point], progress: F64) {
  at = along(track, progress)
  (tail, nose) =
    (along(track, progress - body_length / 2.0), along(track, progress + body_length / 2.0))
  size = if attempt.age == :young { 0.85 } else { 1.1 }
  facing = if nose.x < tail.x { -size } else { size }
  tilt = (nose.y - tail.y).atan2((nose.x - tail.x).abs()).to_degrees()

  <g class="runner" transform="translate({at.x} {at.y}) scale({facing} {size}) rotate({tilt})">
    <Silhouette species={attempt.species}/>
  </g>
}
