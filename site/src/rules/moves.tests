import ./fence { Band, Fence }
import ./ground { Ground, Rock }
import ./samples { bare_fence, hood, skirt }

// From the ground up: 25 mm mesh to 60, two sheets to 110, and fine mesh to 200. The lip is 40 out
// and 230 up.
const banded = Fence {
  ..bare_fence,
  lower_bands: [
    Band { mesh: :welded, height: 60 },
    Band { mesh: :sheet, height: 20 },
    Band { mesh: :sheet, height: 30 },
  ],
  hood,
  skirt,
}

// The bank rises 3 in 4, and the rock's top is 125 up.
const bank = Ground {
  survey: [75, 75, 75, 75, 75],
  rocks: [Rock { distance: 150, width: 40, height: 50 }],
}

fn measure(kind: Kind, from: Place, to: Place, built: Fence = banded) -> Effort? {
  Move { kind, from, to }.effort(Section(built, bank))
}

test "a jump is measured between the nearest edges" {
  expect measure(:jump, :rock(0), :inside(:over)) == :jump(105, 110)
  expect measure(:jump, :ground(220), :rock(0)) == :jump(50, 30)
  expect measure(:jump, :ground(40), :rock(0)) == :jump(95, 110)
  expect measure(:jump, :rock(0), :hold(:fence, 110)) == :jump(0, 150)
}

test "smooth sheet gives no hold, and sheets that touch are crossed as one" {
  expect measure(:jump, :rock(0), :hold(:fence, 80)) is none
  expect measure(:climb, :ground(0), :climbed(:fence, 109)) is none
  expect measure(:climb, :hold(:fence, 10), :climbed(:fence, 200)) == :climb(190, 50)
  expect measure(:climb, :hold(:fence, 110), :climbed(:fence, 200)) == :climb(90, 0)
}

test "posts on the outside give a grip all the way up, and no higher" {
  exposed = Fence { ..banded, post_side: :outside }
  expect measure(:climb, :hold(:fence, 80), :climbed(:fence, 200), built: exposed) == :climb(120, 0)
  expect measure(:climb, :hold(:fence, 80), :climbed(:fence, 201), built: exposed) is none
}

test "one climb can't follow another" {
  expect measure(:climb, :climbed(:fence, 120), :climbed(:fence, 130)) is none
}

test "a rock is climbed from the ground under it" {
  expect measure(:climb, :ground(190), :rock(0)) == :climb(50, 0)
  expect measure(:climb, :ground(191), :rock(0)) is none
}

test "a rock's side is held from its foot to its top, and no higher" {
  expect measure(:jump, :ground(220), :hold(:rock(0), 20)) == :jump(20, 30)
  expect measure(:jump, :ground(220), :hold(:rock(0), 51)) is none
  expect measure(:climb, :hold(:rock(0), 20), :rock(0)) == :climb(30, 0)
  expect measure(:climb, :climbed(:rock(0), 20), :rock(0)) is none
  expect measure(:jump, :hold(:rock(0), 20), :inside(:over)) is none
  expect measure(:reach, :climbed(:rock(0), 35), :inside(:over)) == :reach(163)
}

test "a reach is the straight line to the lip" {
  expect measure(:reach, :climbed(:fence, 200), :inside(:over)) == :reach(50)
  expect measure(:reach, :hold(:fence, 185), :inside(:over), built: bare_fence) == :reach(15)
}

test "from the ground or a rock's top, a reach goes up or down to wherever a jump may end" {
  expect measure(:reach, :ground(120), :rock(0)) == :reach(59)
  expect measure(:reach, :ground(220), :hold(:rock(0), 40)) == :reach(50)
  expect measure(:reach, :ground(40), :hold(:fence, 60)) == :reach(50)
  expect measure(:reach, :ground(40), :inside(:over)) == :reach(200)
  expect measure(:reach, :rock(0), :hold(:fence, 45)) == :reach(170)
  expect measure(:reach, :rock(0), :hold(:fence, 80)) is none
  expect measure(:reach, :rock(0), :ground(140)) is none
}

test "from a rock's side a reach goes to the fence but no rock, and from the fence only to the lip" {
  expect measure(:reach, :climbed(:rock(0), 35), :hold(:fence, 110)) == :reach(150)
  expect measure(:reach, :hold(:rock(0), 35), :hold(:fence, 190)) == :reach(170)
  for rock in [Place.rock(0), :hold(:rock(0), 40)] {
    expect measure(:reach, :hold(:rock(0), 35), rock) is none
    expect measure(:reach, :hold(:fence, 110), rock) is none
  }

  expect measure(:reach, :climbed(:fence, 110), :hold(:fence, 120)) is none
}

test "a squeeze goes through the mesh that the animal is at" {
  expect measure(:squeeze, :ground(0), :inside(:through)) == :squeeze(25)
  expect measure(:squeeze, :hold(:fence, 150), :inside(:through)) == :squeeze(6)
  expect measure(:squeeze, :against_skirt, :inside(:under)) == :squeeze(6)
}

test "a skirt on a slope ends nearer the fence, but the tunnel is as long" {
  expect measure(:dig, :ground(40), :skirt_edge) == :dig(20)
  expect measure(:tunnel, :skirt_edge, :inside(:under)) == :tunnel(50)
  expect measure(:dig, :ground(0), :inside(:under)) is none
}
