// The design that's being worked on, and the tool in hand.
import json
import storage
import extra/undo
import ./building
import ./remembering
import ./rules/code
import ./rules/design { Design, Detail, Square, seed_count }
import ./rules/pictures { Picture }
import ./rules/tools { Tool }

// A stroke works on a draft, so the maze is only remade once, when the stroke ends.
type Stroke { pointer: Int, tool: Tool, last: Square, draft: Design }

live saved = storage.slot("design", "", from_text: read_code, on.outside_change: load())

// This is kept apart from what's saved, so that the page still works if nothing can be saved.
pub var design = saved_design()
pub var tool = Tool.paint
pub var is_mirrored = false
var history = undo.History<Design>.new(max_steps: 200)
var stroke: Stroke? = none

pub live puzzle = building.build(@design)
pub live draft = @stroke?.draft else @design
pub live can_undo = @history.can_undo()
pub live can_redo = @history.can_redo()

pub fn pick(chosen: Tool) { @tool = chosen }

pub fn toggle_mirror() { @is_mirrored = not @is_mirrored }

// Only the first pointer draws, so a second finger or a resting palm leaves no mark.
pub fn begin_stroke(pointer: Int, square: Square) {
  if @stroke is some(other) and other.pointer != pointer { return }

  // This pointer's last stroke is still going if its release was lost.
  finish_stroke()
  held = @tool.for_press(@design, square)
  var marked = @design
  held.use(edit marked, square, @is_mirrored)
  @stroke = Stroke { pointer, tool: held, last: square, draft: marked }
}

pub fn continue_stroke(pointer: Int, square: Square) {
  if edit @stroke is some(current) and current.pointer == pointer and current.last != square {
    current.tool.drag(edit current.draft, current.last, square, @is_mirrored)
    current.last = square
  }
}

pub fn end_stroke(pointer: Int) {
  if @stroke?.pointer == pointer { finish_stroke() }
}

pub fn cancel_stroke(pointer: Int) {
  if @stroke?.pointer == pointer { @stroke = none }
}

// Keeps what has been drawn so far, even if the pointer is still down.
pub fn finish_stroke() {
  if @stroke.take() is some(current) { record(current.draft) }
}

// A whole stroke at once, as the keyboard makes.
pub fn mark(from: Square, to: Square) {
  change(it => {
    @tool.use(edit it, from, @is_mirrored)
    @tool.drag(edit it, from, to, @is_mirrored)
  })
}

pub fn clear() {
  start_anew(it => {
    before = replace(edit it, Design())
    it.place_doors(before.entrance, before.exit)
    it.detail = before.detail
  })
}

pub fn open_picture(picture: Picture) {
  start_anew(it => {
    before = replace(edit it, picture.design())
    it.detail = before.detail
  })
}

pub fn open(chosen: Design) { start_anew(it => it = chosen) }

pub fn set_detail(detail: Detail) { change(it => it.detail = detail) }

// Any seed but the present one will do.
pub fn shuffle() {
  change(it => it.seed = (it.seed + 1 + Random.below(seed_count - 1)) % seed_count)
}

pub fn step_back() {
  // In the middle of a stroke, that stroke is what's taken back.
  if @stroke.take() is none and @history.undo(edit @design) { save() }
}

pub fn step_forward() {
  finish_stroke()
  if @history.redo(edit @design) { save() }
}

// A change in the middle of a stroke comes after that stroke.
fn change(make_change: fn(edit Design)) {
  finish_stroke()
  var changed = @design
  make_change(edit changed)
  record(changed)
}

// A change that puts another picture in this one's place.
fn start_anew(make_change: fn(edit Design)) {
  finish_stroke()
  replaced = @design
  change(make_change)
  if @design != replaced { remembering.remember(replaced) }
}

// Makes one step for Undo.
fn record(take changed: Design) {
  if changed == @design { return }
  @history.record(replace(edit @design, changed))
  save()
}

// The slot keeps a copy of any text that this refuses, before it saves over it.
fn read_code(text: Str) -> Text? {
  design_code = try json.try_decode<Text>(text)
  if code.decode(design_code) is none { none } else { design_code }
}

fn saved_design() -> Design { code.decode(@saved.value) else Picture.cat.design() }

fn save() { @saved.set(code.encode(@design)) }

// Another tab has changed the design. Undo would erase its work, so the history starts again.
fn load() {
  @design = saved_design()
  @stroke = none
  @history.clear()
}
