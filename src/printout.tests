// Reads a printed plan as a builder would, with none of the program's code.
import vectors { vec2 }
import ./bench { Bench, Peg, Spot }

// Of the push, the pull and the gap, just one is filled in.
pub data Row { position: Spot, push: F64?, pull: F64?, gap: F64? }

pub fn Row.outward_force(self) -> F64 { (@push else 0.0) - (@pull else 0.0) }

// Blocks are counted from 0 here, and from 1 on paper.
pub data Printout {
  layers: Int,
  width: F64,
  layer_thickness: F64,
  strip_length: F64,
  radius: F64,
  tightest_block: Int,
  limit: F64,
  kept_percent: F64,
  miss: F64,
  radius_to_try: F64?,
  spread: F64?,
  rows: List<Row>,
  clamped: List<Int>,
  clamps_taken: Int,
  idle: List<Int>,
  mark_block: Int,
  rib_length: F64,
  outside: Text,
  modulus: F64,
}

fn between(text: Str, before: Str, after: Str) -> Text {
  rest = text.cut_text(before).1 else panic("the plan lacks a phrase")
  (inside, some(_)) = rest.cut_text(after) else panic("the plan lacks a phrase's end")
  inside
}

fn number(text: Str) -> F64 {
  text.trim().replace(",", "").to_float() else panic("not a number")
}

fn number_if_there(text: Str, before: Str, after: Str) -> F64? {
  if text.contains(before) { number(between(text, before, after)) } else { none }
}

fn whole(text: Str) -> Int { text.trim().to_int() else panic("not a whole number") }

// A table's cell holds a decimal, a mark on a tape, or nothing.
fn cell_value(text: Str) -> F64? {
  if text.strip_prefix("-") is some(rest) { return -(try cell_value(rest)) }
  if text.cut('-') is (inches, some(fraction)) { return number(inches) + try cell_value(fraction) }
  if text.cut('/') is (above, some(below)) { return number(above) / number(below) }
  text.to_float()
}

fn blocks_in(list: Str) -> List<Int> {
  list.replace(",", "").words().filter_map(word => word.to_int()).map(block => block - 1)
}

// Only its column tells a push from a pull. Each number ends where its heading does.
fn rows_in(table: Str) -> List<Row> {
  lines = table.lines()
  edges = ["Block", "x in", "y in", "Push lb", "Clamp lb"].map(heading => {
    (lines[0].find_bytes(heading) else panic("no such column")) + heading.size
  })

  List.filled_by(lines.size - 1, at => {
    line = lines[at + 1].pad_end(edges[4])
    expect whole(line[..edges[0]]) == at + 1
    cells = List.filled_by(4, column => cell_value(line[edges[column]..edges[column + 1]].trim()))
    [some(x), some(y), push, pull] = cells else panic("a block has no position")
    gap: F64? = if line.size > edges[4] { number(between(line, "idle,", "in clear")) } else { none }
    expect [push, pull, gap].count(cell => cell is not none) == 1
    Row { position: vec2(x, y), push, pull, gap }
  })
}

pub fn read(text: Str) -> Printout {
  is_solid = text.contains("Bend one solid strip")
  Printout {
    layers: if is_solid { 1 } else { whole(between(text, "Glue", "layers")) },
    width: number(between(text, if is_solid { "solid strip," } else { "each" }, "in wide")),
    layer_thickness: number(between(text, "wide and", "in thick")),
    strip_length: number(between(text, "Length:", "in from the first block")),
    radius: number(between(text, "a radius of", "in near")),
    tightest_block: whole(between(text, "near block", ".")) - 1,
    limit: number(between(text, "The limit is", "in.")),
    kept_percent: number(between(text, "the rib keeps", "%")),
    miss: number(between(text, "ends within", "in of the curve")),
    radius_to_try: number_if_there(text, "Try one at", "in."),
    spread: number_if_there(text, "enough to put the rib", "in off"),
    rows: rows_in(between(text, "\n\n", "\n\n")),
    clamped: blocks_in(between(text, "Clamped:", ".")),
    clamps_taken: whole(between(text, "That takes", "of")),
    idle: blocks_in(between(text, "Idle:", ".")),
    mark_block: whole(between(text, "mark the strip at block", ".")) - 1,
    rib_length: number(between(text, "The rib is the next", "in of its outside face")),
    outside: between(text, "The outside face is on the ", ","),
    modulus: number(between(text, "modulus of", "psi")),
  }
}

// Every block goes where the table says, and gets a clamp if the list below the table names it.
pub fn Printout.built(self) -> Bench {
  Bench {
    pegs: List.filled_by(@rows.size, at => Peg {
      position: @rows[at].position,
      is_clamped: @clamped.has(at),
      gap: @rows[at].gap else 0.0,
    }),
    thickness: F64(@layers) * @layer_thickness,
    stiffness: F64(@layers) * @modulus * @width * @layer_thickness.powi(3) / 12.0,
  }
}
