// Lays a review out as text. Names come from outside, so each line is made safe for a terminal.
import printf
import unicode
import ./accepted { NewBlock }
import ./blocks { Block }
import ./county { Correction }
import ./figures
import ./grid { Unit }
import ./land { Mismatch, Overlap }
import ./review { Neighbor, Review, SentBack, Sheet }

fn line(text: Str) -> Text { "{printf.replace_control_chars(text)}\n" }
fn heading(title: Str) -> Text { line("== {title} ==") }

// Blocks are numbered from 1.
fn block_name(position: Size) -> Text { "B{position + 1}" }

fn effect(block: NewBlock) -> Text {
  names = block.absorbed.map(block_name)
  match names {
    [] => "stands alone"
    [only] => "enlarges {only}"
    else => "joins {names.join(" + ")}"
  }
}

fn describe_overlap(overlap: Overlap, unit: Unit) -> Text {
  place = figures.place(overlap.near, unit)
  if overlap.first == overlap.second {
    "Two pieces of parcel {overlap.first} overlap near {place}."
  } else {
    "Parcels {overlap.first} and {overlap.second} overlap near {place}."
  }
}

fn describe_mismatch(mismatch: Mismatch, unit: Unit) -> Text {
  match mismatch {
    :overlap(overlap) => describe_overlap(overlap, unit)
    :gap(gap) => {
      length = figures.length(gap.length, unit)
      "Parcels {gap.first} and {gap.second} just miss each other along {length} (see --tolerance)."
    }
  }
}

fn describe_correction(correction: Correction, unit: Unit) -> Text {
  outline = "The outline of parcel {correction.parcel}"
  match correction.problem {
    :not_on_map => "Parcel {correction.parcel} isn't on the map."
    :no_polygon => "Parcel {correction.parcel} has no polygon."
    :unreadable(reason) => "{outline} {reason}."
    :off_grid => "{outline} has a corner more than 100,000 km from the map's origin."
    :defect(defect) => {
      place = defect.near.map(point => " near {figures.place(point, unit)}") else ""
      "{outline} {defect.flaw.description}{place}."
    }
    :overlap(overlap) => describe_overlap(overlap, unit)
  }
}

fn summary(review: Review, unit: Unit) -> Text {
  var rows: List<List<Text>> = [["Farm", "Score", "Area", "Frontage", "Block", "If accepted"]]
  for sheet in review.sheets {
    rows.push([
      sheet.application.farm,
      "{sheet.frontage.score()}",
      figures.area(sheet.area, unit),
      figures.length(sheet.frontage.protected, unit),
      figures.area(sheet.blocks[0].area, unit),
      sheet.blocks.map(effect).join("; "),
    ])
  }

  for sheet in review.sent_back {
    rows.push([sheet.application.farm, "-", "-", "-", "-", "sent back"])
  }

  heading("Applications") + unicode.format_table(rows, [:left, :right, :right, :right, :right])
}

// What may make a sheet's figures wrong.
fn warnings(sheet: Sheet, review: Review, unit: Unit) -> List<Text> {
  var notes = sheet.mismatches.map(mismatch => {
    "{describe_mismatch(mismatch, unit)} The figures above may be wrong."
  })

  for position in sheet.blocks.flat_map(block => block.absorbed) {
    if not review.preserve.blocks[position].mismatches.is_empty() {
      notes.push(
        "{block_name(position)} has parcels that overlap or just miss others, so its area may be wrong."
      )
    }
  }

  if not review.left_out.is_empty() {
    count = review.left_out.size.with_noun("protected parcel is", "protected parcels are")
    notes.push("{count} left out until corrected, so frontage and blocks may be too small.")
  }

  notes
}

// In a tie, a shared border goes before a road. Lengths tie if they're printed alike, since
// rounding onto the grid may have put a millimeter between them.
fn borders_first(neighbors: [Neighbor], unit: Unit) -> List<Neighbor> {
  neighbors
    .chunks_by(neighbor => figures.length(neighbor.length, unit))
    .flat_map(tied => tied.sorted_by(neighbor => neighbor.is_across_road))
}

fn scored_sheet(sheet: Sheet, review: Review, unit: Unit) -> Text {
  var rows: List<List<Text>> = [
    ["Parcels", sheet.application.parcels.join(", ")],
    ["Area", figures.area(sheet.area, unit)],
    ["Boundary", figures.length(sheet.frontage.boundary, unit)],
  ]

  // A parcel that fills a lot to within the tolerance may leave a millimeter of its rim over.
  rims = figures.length(sheet.frontage.lot_rims, unit)
  if rims != figures.length(0, unit) { rows.push(["House lot rims", "{rims} left out"]) }

  rows.push(["Protected frontage", figures.length(sheet.frontage.protected, unit)])
  for neighbor in borders_first(sheet.neighbors, unit) {
    length = figures.length(neighbor.length, unit)
    way = if neighbor.is_across_road { ", across a road" } else { "" }
    rows.push(["", "{length} with {neighbor.parcel} in {block_name(neighbor.block)}{way}"])
  }

  for block in sheet.blocks {
    present =
      block.absorbed.map(position => figures.area(review.preserve.blocks[position].area, unit))
    now = if present.is_empty() { "" } else { " (now {present.join(" + ")})" }
    rows.push(["Block if accepted", "{figures.area(block.area, unit)}, {effect(block)}{now}"])
  }

  rows.push(["Score", "{sheet.frontage.score()}"])
  for warning in warnings(sheet, review, unit) { rows.push(["Warning", warning]) }
  heading("Sheet: {sheet.application.farm}") + unicode.format_table(rows, [])
}

fn sent_back_sheet(sheet: SentBack, unit: Unit) -> Text {
  var rows: List<List<Text>> = [["Parcels", sheet.application.parcels.join(", ")]]
  for correction in sheet.corrections {
    rows.push(["Sent back for correction", describe_correction(correction, unit)])
  }

  heading("Sheet: {sheet.application.farm}") + unicode.format_table(rows, [])
}

fn present_blocks(blocks: [Block], unit: Unit) -> Text {
  var rows: List<List<Text>> = [["Block", "Area", "Parcels"]]
  for position, block in blocks {
    rows.push([block_name(position), figures.area(block.area, unit), block.parcels.join(", ")])
  }

  heading("Protected blocks today") + unicode.format_table(rows, [:left, :right])
}

fn protected_faults(review: Review, unit: Unit) -> List<Text> {
  mismatches = Set.of(review.preserve.blocks.flat_map(block => block.mismatches)).keys()
  review.left_out.map(correction => describe_correction(correction, unit))
    + mismatches.map(mismatch => describe_mismatch(mismatch, unit))
}

pub fn write(review: Review, unit: Unit) -> Text {
  var sections: List<Text> = [summary(review, unit)]
  for sheet in review.sheets { sections.push(scored_sheet(sheet, review, unit)) }
  for sheet in review.sent_back { sections.push(sent_back_sheet(sheet, unit)) }
  sections.push(present_blocks(review.preserve.blocks, unit))

  faults = protected_faults(review, unit)
  if not faults.is_empty() {
    sections.push(
      heading("Protected parcels to correct") + faults.map(fault => line(fault)).join("")
    )
  }

  sections.join("\n")
}
