// Decides whether a telephone switch must query the number portability registry for a call.

pub module

must be proved
must not panic

import ./numbering

pub type Flaw = numbering.Flaw

pub type Plan = numbering.Plan

// Three digits each for the area code and the exchange, and four for the line.
pub const north_america: Plan = Plan { shortest: 10, longest: 10 }
