// The picture's colors. Gold always means a remembered answer, and red a run that was stopped.
import ./cast { Color, Paint }

pub const paper: Color = 0xF7F5F0
pub const ink: Color = 0x1F2937
pub const white: Color = 0xFFFFFF
pub const red: Color = 0xC81E1E

pub const plain = Paint { fill: white, stroke: 0xC9CCD3 }
pub const empty = Paint { fill: 0xE7E4DC, stroke: 0xE7E4DC }
pub const in_use = Paint { fill: 0xDCEBFF, stroke: 0x2F3E5C }
pub const computed = Paint { fill: 0x2F3E5C, stroke: 0x2F3E5C }
pub const remembered = Paint { fill: 0xFFD54A, stroke: 0xC99700 }
pub const stored = Paint { fill: 0xFFF6D1, stroke: 0xE0BC4C }
pub const repeated = Paint { fill: 0xFFE3CC, stroke: 0xE07B2A }
pub const stopped = Paint { fill: 0xFFDCDC, stroke: red }
pub const culprit = Paint { fill: red, stroke: red }

// Boxes for the same call share a color, so that repeated work looks repeated.
pub const boxes: [Paint] = [
  Paint { fill: 0xDCEBFF, stroke: 0x4A86D9 },
  Paint { fill: 0xD9F4E2, stroke: 0x3AA065 },
  Paint { fill: 0xEBE1FF, stroke: 0x8862D6 },
  Paint { fill: 0xD2F3F5, stroke: 0x2399A6 },
  Paint { fill: 0xFBE2F6, stroke: 0xBD5BAB },
  Paint { fill: 0xEAF3CC, stroke: 0x84992B },
]

pub fn pen(color: Color) -> Paint { Paint { fill: color, stroke: color } }
