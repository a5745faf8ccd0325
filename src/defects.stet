// The reasons why an outline goes back for correction.
import ./grid { Point }

pub table Flaw    | description: Str {
  too_few_corners | "has fewer than three corners"
  not_closed      | "doesn't end where it starts"
  crosses_itself  | "crosses itself"
  touches_itself  | "touches or doubles back on itself"
  hole_crosses    | "has a hole that crosses or runs along another of its lines"
  hole_divides    | "has holes that cut it apart"
  hole_outside    | "has a hole that isn't within its land"
}

pub data Defect { flaw: Flaw, near: Point? }
