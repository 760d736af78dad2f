// The verdict's claims are only as good as the moves that they allow. These state, without those
// moves, some fences that nobody would trust, and prove that none of them is passed as sound.
import ./animals { Abilities }
import ./moves { Move, is_route }
import ./search { has_no_route }
import ./section { Section }

pub proof fn a_low_fence_is_jumped(section: Section, abilities: Abilities) {
  require not section.fence.hood.is_fitted and section.fence.height <= abilities.jump_up
  claim not has_no_route(section, abilities, :over)

  moves: List<Move> = [Move { kind: :jump, from: :ground(0), to: :inside(:over) }]
  prove is_route(section, abilities, moves, :over)
}

pub proof fn a_fence_with_no_skirt_is_dug_under(section: Section, abilities: Abilities) {
  require not section.fence.skirt.is_fitted and abilities.dig > 0
  claim not has_no_route(section, abilities, :under)

  moves: List<Move> = [Move { kind: :dig, from: :ground(0), to: :inside(:under) }]
  prove is_route(section, abilities, moves, :under)
}

pub proof fn coarse_mesh_at_the_foot_is_walked_through(section: Section, abilities: Abilities) {
  require any panel in section.panels {
    panel.bottom == 0 and panel.mesh != :sheet and panel.mesh.opening >= abilities.squeeze
  }

  claim not has_no_route(section, abilities, :through)

  moves: List<Move> = [Move { kind: :squeeze, from: :ground(0), to: :inside(:through) }]
  prove is_route(section, abilities, moves, :through)
}
