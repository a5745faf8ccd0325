// The reasons why an outline goes back for correction.
import ./grid { Point }

pub table Flaw    | description: Str {
  too_few_corners | "has fewer than three corners"
  not_closed      | "doesn't end where it starts"
  crosses_itself  | "crosses itself"
  touches_itself  | "touches or doubles back on itself"
}

pub data Defect { flaw: Flaw, near: Point? }
