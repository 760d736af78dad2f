// The design that's being worked on.
import ./rules/design { first_design }

pub var design = first_design
pub live section = @design.section()
pub live animals = @design.animals
