// Layouts, and pieces of them, that several modules' tests use.

pub const gasket: Str = embed "../examples/gasket.lace"
pub const flower: Str = embed "../examples/flower.lace"
pub const doily: Str = embed "../examples/doily.lace"
pub const posy: Str = embed "../examples/posy.lace"

// These touch at the origin.
pub const twins = "circle a -15 0 15 pinned\ncircle b 15 0 15 pinned\n"

// These all touch, and `d` just fills their gap.
pub const trio = twins + "circle c 0 20 10 pinned\n"
pub const exact_gasket = trio + "circle d 0 8 2\n"
pub const touching_gasket = exact_gasket + "touch d a b c\n"

pub const inked_gasket = touching_gasket + """
  ink madder #b8323c d
  ink indigo #1F3A5F a c
  ink ochre-2 #d9a520 b
  paper #f6ecdc

  """

// These are the inked gasket's, at a size of 8.
pub const gasket_plate_lines = """
  plate madder: 8 of 64 pixels
  plate indigo: 17 of 64 pixels
  plate ochre-2: 9 of 64 pixels

  """

// These overlap, and leave no gap between them.
pub const vise = "circle a 1 5 3.5 pinned\ncircle b 6 5 2 pinned\ncircle c 5 1 3 pinned\n"
