// A model of the school office: a printer, and the paper that comes out of it. It knows only what
// Chromium draws and what the page says, and uses none of the page's own geometry.
// Lengths are in millimeters.
import test_tabs { BoundingBox, BrowserTab, css }

import ./printer { Printer }

pub data Patch { left: F64, top: F64, right: F64, bottom: F64 }
pub data Writing { text: Text, patch: Patch }

// One side of a sheet, with the places of the dashed lines that run down it and across it.
data Face { edges: Patch, writing: List<Writing>, lines_down: List<F64>, lines_across: List<F64> }

// A sheet, or a piece of one, lying front up. `back` is where it would show through the paper.
pub data Piece {
  edges: Patch,
  front: List<Writing>,
  back: List<Writing> = [],
  lines_down: List<F64>,
  lines_across: List<F64>,
}

pub fn Patch.width(self) -> F64 { @right - @left }
pub fn Patch.height(self) -> F64 { @bottom - @top }

pub fn Patch.holds(self, inner: Patch) -> Bool {
  @left <= inner.left and inner.right <= @right and @top <= inner.top and inner.bottom <= @bottom
}

// Chromium rounds its layout to a fraction of a pixel.
pub fn is_near(length: F64, wanted: F64) -> Bool { (length - wanted).abs() < 0.1 }

// Tells the page about the printer. The Print step has to be showing.
pub fn describe_printer(tab: BrowserTab, printer: Printer) {
  if printer.flip is :short_edge { tab.type("The paper is flipped on its", "Short edge") }
  if printer.is_manual { tab.click("I reload the paper to print the backs") }
  if printer.refeeds_backward { tab.click("Once reloaded, the last sheet feeds first") }
  if printer.stacks_backward { tab.click("With the fronts up, its last sheet is on top") }
}

// Presses a Print button, or a pair of them, and returns the sheets from the top one down.
pub fn print_on(tab: BrowserTab, printer: Printer, button: Str, has_backs: Bool) -> List<Piece> {
  var sheets = List<Piece>()
  if not has_backs {
    sheets = print_fronts(tab, button)
  } else if printer.is_manual {
    sheets = print_backs(tab, printer, "{button}: backs", print_fronts(tab, "{button}: fronts"))
  } else {
    faces = faces_sent_by(tab, button)
    expect faces.size % 2 == 0
    sheets = faces.chunks(2).map(pair => fronted(pair[0]).backed(pair[1], printer))
  }

  if printer.stacks_backward { sheets.reversed() } else { sheets }
}

// These two return the sheets in the order that they go through the printer.
pub fn print_fronts(tab: BrowserTab, button: Str) -> List<Piece> {
  faces_sent_by(tab, button).map(face => fronted(face))
}

pub fn print_backs(tab: BrowserTab, printer: Printer, button: Str, fronts: [Piece]) -> List<Piece> {
  fed: List<Piece> = if printer.refeeds_backward { fronts.reversed() } else { fronts }
  faces = faces_sent_by(tab, button)
  expect faces.size == fed.size
  List.filled_by(fed.size, at => fed[at].backed(faces[at], printer))
}

fn fronted(face: Face) -> Piece {
  Face { edges, writing, lines_down, lines_across } = face
  Piece { edges, front: writing, lines_down, lines_across }
}

// Turning a sheet about its side swaps left and right, and about its top swaps top and bottom.
fn Piece.backed(self, face: Face, printer: Printer) -> Piece {
  (width, height) = (@edges.width(), @edges.height())
  expect is_near(face.edges.width(), width) and is_near(face.edges.height(), height)
  side_is_long = height > width
  turns_about_side = if printer.flip is :long_edge { side_is_long } else { not side_is_long }
  back = face.writing.map(it => Writing {
    text: it.text,
    patch: if turns_about_side {
      Patch { ..it.patch, left: width - it.patch.right, right: width - it.patch.left }
    } else {
      Patch { ..it.patch, top: height - it.patch.bottom, bottom: height - it.patch.top }
    },
  })

  Piece { ..self, back }
}

fn faces_sent_by(tab: BrowserTab, button: Str) -> List<Face> {
  tab.click(button)
  tab.set_printing(true)
  var faces = List<Face>()
  for at, page in tab.bounding_boxes(css(".page")) {
    faces.push(read_face(tab, ".page:nth-child({at + 1})", page))
  }

  tab.set_printing(false)
  faces
}

fn read_face(tab: BrowserTab, selector: Str, page: BoundingBox) -> Face {
  texts = tab.texts(css("{selector} text"))
  patches = patches_of(tab, "{selector} text", page)
  lines = patches_of(tab, "{selector} .cut-line", page)
  Face {
    edges: patches_of(tab, "{selector} .sheet", page)[0],
    writing: List.filled_by(texts.size, at => Writing { text: texts[at], patch: patches[at] }),
    lines_down: lines.filter(line => is_near(line.width(), 0.0)).map(line => line.left),
    lines_across: lines.filter(line => is_near(line.height(), 0.0)).map(line => line.top),
  }
}

// Measures from the page's top left corner. There are 96 pixels to the inch.
fn patches_of(tab: BrowserTab, selector: Str, page: BoundingBox) -> List<Patch> {
  if tab.count(css(selector)) == 0 { return [] }
  scale = 25.4 / 96.0
  tab.bounding_boxes(css(selector)).map(box => Patch {
    left: (box.x - page.x) * scale,
    top: (box.y - page.y) * scale,
    right: (box.x + box.width - page.x) * scale,
    bottom: (box.y + box.height - page.y) * scale,
  })
}

// The pieces between each of the lines and the next. Whatever is outside them all is thrown away.
pub fn Piece.cut_down(self, lines: [F64]) -> List<Piece> {
  List.filled_by(lines.size - 1, at => @part(Patch {
    ..@edges,
    left: lines[at],
    right: lines[at + 1],
  }))
}

pub fn Piece.cut_across(self, lines: [F64]) -> List<Piece> {
  List.filled_by(lines.size - 1, at => @part(Patch {
    ..@edges,
    top: lines[at],
    bottom: lines[at + 1],
  }))
}

pub fn Piece.trimmed(self) -> Piece {
  @part(Patch {
    left: @lines_down[0],
    top: @lines_across[0],
    right: @lines_down[@lines_down.size - 1],
    bottom: @lines_across[@lines_across.size - 1],
  })
}

// Writing that the blade goes through is lost.
fn Piece.part(self, edges: Patch) -> Piece {
  Piece {
    ..self,
    edges,
    front: @front.filter(it => edges.holds(it.patch)),
    back: @back.filter(it => edges.holds(it.patch)),
  }
}

// Cuts a sheet along every line.
pub fn Piece.slips(self) -> List<Piece> {
  @cut_across(@lines_across).flat_map(row => row.cut_down(@lines_down))
}

pub fn Piece.is_blank(self) -> Bool { @front.is_empty() and @back.is_empty() }

// These read from the top down, and then from left to right. The back is read by turning the piece
// like a page, so writing that's upside down comes out in the wrong order.
pub fn Piece.read_front(self) -> List<Text> { read_out(@front, patch => patch.left) }
pub fn Piece.read_back(self) -> List<Text> { read_out(@back, patch => -patch.right) }

fn read_out(writing: [Writing], across: fn(Patch) -> F64) -> List<Text> {
  var ordered: List<Writing> = writing
  ordered.sort_with((a, b) => if (a.patch.bottom - b.patch.bottom).abs() < 1.0 {
    across(a.patch) < across(b.patch)
  } else {
    a.patch.bottom < b.patch.bottom
  })

  ordered.map(it => it.text)
}
