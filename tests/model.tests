// The spec's rules, written as plainly as they can be. Nothing here calls the package's code.

import ../headerfit { Format, Option, Plan, Request }

// A header's value, and its size and filler negated, so that a greater score is a better header.
pub type Score = (Int, Int, Int)

data Placed { option: Option, offset: Int, size: Int, value: Int, entry_count: Int }

// Returns each form in which an option may be sent at an offset.
fn forms(option: Option, offset: Int) -> List<Placed> {
  var form = Placed { option, offset, size: option.size, value: option.value, entry_count: 0 }
  entries = option.entries else return [form]
  var all: List<Placed> = [form]
  for value in entries.values {
    form.size += entries.size
    form.value += value
    form.entry_count += 1
    all.push(form)
  }

  all.filter(each => each.entry_count >= entries.minimum)
}

fn is_aligned(option: Option, offset: Int, format: Format) -> Bool {
  (format.start + offset) % option.alignment.multiple == option.alignment.remainder
}

fn is_whole(size: Int, format: Format) -> Bool { (format.start + size) % format.word_size == 0 }

fn end_of(header: [Placed]) -> Int {
  if header.last() is some(last) { last.offset + last.size } else { 0 }
}

fn has_id(header: [Placed], id: Int) -> Bool { header.any(placed => placed.option.id == id) }

fn may_follow(header: [Placed], option: Option) -> Bool {
  not has_id(header, option.id)
    and option.depends_on.all(id => has_id(header, id))
    and not option.excludes.any(id => has_id(header, id))
    and not header.any(placed => placed.option.excludes.has(option.id))
}

fn is_complete(header: [Placed], size: Int, request: Request) -> Bool {
  end_of(header) <= size <= request.format.room
    and is_whole(size, request.format)
    and request.options.all(option => not option.is_required or has_id(header, option.id))
}

fn score(header: [Placed], size: Int) -> Score {
  filler = size - header.sum(placed => placed.size)
  (header.sum(placed => placed.value), -size, -filler)
}

// Returns a plan's score, or none if it breaks a rule or is wrong about its own value.
pub fn legal_score(request: Request, plan: Plan) -> Score? {
  var header = List<Placed>()
  for field in plan.fields {
    option = try request.options.first_where(option => option.id == field.id)
    if not may_follow(header, option) { return none }
    if field.offset < end_of(header) { return none }
    if not is_aligned(option, field.offset, request.format) { return none }
    allowed = forms(option, field.offset)
    placed = try allowed.first_where(form => form.entry_count == field.entry_count)
    if placed.size != field.size { return none }
    header.push(placed)
  }

  if not is_complete(header, plan.size, request) { return none }
  if plan.value != header.sum(placed => placed.value) { return none }
  score(header, plan.size)
}

// Tries every order of every subset with every count of entries, and returns none if no header is
// legal.
pub fn best_score(request: Request) -> Score? { best_from([], request) }

fn best_from(header: [Placed], request: Request) -> Score? {
  format = request.format
  var scores = List<Score>(), size = end_of(header)
  while not is_whole(size, format) { size += 1 }
  if size > format.room { return none }
  if is_complete(header, size, request) { scores.push(score(header, size)) }

  for option in request.options {
    if not may_follow(header, option) { continue }
    var offset = end_of(header)
    while not is_aligned(option, offset, format) { offset += 1 }
    for placed in forms(option, offset) {
      if best_from(header + [placed], request) is some(best) { scores.push(best) }
    }
  }

  scores.max()
}
