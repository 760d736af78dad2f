import random
import ../rules/random_designs { random_fence, random_ground }
import ../rules/samples { design_of }

// An adjuster that's taken away can't hear the pointer let go, so its drag would never be kept.
test "an adjuster stays for as long as it's held, wherever it's dragged" {
  set_time_limit(120s)
  var dice = random.new(9)
  for _ in 0..500 {
    (fence, ground) = (random_fence(edit dice), random_ground(edit dice))
    design = design_of(fence, ground)
    for held in adjusters(design.section(0)) {
      var dragged = copy design
      held.drag(edit dragged, 0, left: dice.below(800) - 400, up: dice.below(800) - 400)
      names = adjusters(dragged.section(0)).map(adjuster => adjuster.name)
      expect (fence, held.name, names.has(held.name)) == (fence, held.name, true)
    }
  }
}
