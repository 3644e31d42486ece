// Below this many pieces, one fault moves a rate by over three points.
pub const few_pieces = 30
